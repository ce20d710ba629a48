// Changing and adding up the votes, which no other module can reach.
part of state

// What everyone may know of a request's votes. `backers` counts those that are still worth
// something.
pub data Support { strength: Int, backers: Int, ever_voted: Int }

fn State.votes_for(self, request_id: Str) -> List<Vote> {
  claim result == @saved_votes(request_id)

  spec rows = @vote_rows(request_id)
  var found = List<Vote>()
  for row in @votes.all().under(request_id) {
    invariant found.size <= rows.size
    invariant every i in 0..rows.size { _rest.rows_left().has(rows[i].0) == (i >= found.size) }
    invariant every i in 0..found.size { found[i] == rows[i].1 }

    prove rows.has((row.key(), row.value()))
    prove found.size < rows.size
    prove rows[found.size].0 == row.key()
    found.push(row.value())
  }

  found
}

// By request id.
fn State.votes_of(self, voter_id: Str) -> List<(Text, Vote)> {
  claim every (id, vote) in result { @saved_vote(id, voter_id) == vote }
  claim every id: Text {
    if @saved_vote(id, voter_id) is some(vote) { result.has((id, vote)) }
  }

  @votes.all_with_key(it => it.voter, voter_id).map(row => (row.key().0, row.value()))
}

pub fn State.support(self, request_id: Str, now: Moment) -> Support {
  claim if @requests.has(request_id) and not @is_merged(request_id) {
    @has_support(request_id, now, result)
  }

  claim if @is_merged(request_id) { result == Support { strength: 0, backers: 0, ever_voted: 0 } }

  request = @requests.get(request_id) else return tally([], now)
  tally(@counted_votes(request_id, request), request.clock(now))
}

pub proof fn time_leaves_a_planned_score_alone(db: State, id: Str, now: Moment, later: Moment) {
  claim if db.requests.row(id) is some(request) and request.status is :planned | :shipped {
    db.support(id, later) == db.support(id, now)
  }
}

fn tally(votes: [Vote], at: Moment) -> Support {
  claim result.strength == votes.sum(vote => Int(vote.points(at)))
  claim result.backers == votes.count(vote => vote.points(at) > 0)
  claim result.ever_voted == votes.size

  // Nobody can give a request more than six points, or take any from it.
  claim 0 <= result.strength <= 6 * result.ever_voted

  Support {
    strength: votes.sum(vote => Int(vote.points(at))),
    backers: votes.count(vote => vote.points(at) > 0),
    ever_voted: votes.size,
  }
}

// The voter is whoever made the change, so there's no way to name another.
pub fn State.save_vote(edit self, tx: Tx, request_id: Str, vote: Vote) {
  @put_vote(time.date(tx.now), request_id, tx.user_id, vote)
}

fn State.put_vote(edit self, today: time.Date, request_id: Str, voter_id: Str, vote: Vote) {
  @forget_after(today, request_id, voter_id)
  @votes.put((request_id, voter_id), vote)
  @history.put((request_id, today, voter_id), vote)
}

// If the clock has been set back, a vote's earlier changes may be filed under later days.
fn State.forget_after(edit self, today: time.Date, request_id: Str, voter_id: Str) {
  claim identical(self, State { ..old self, history: @history })
  claim every key: (Text, time.Date, Text) {
    @history.row(key)
      == if key.0 == request_id and key.1 > today and key.2 == voter_id {
        none
      } else {
        (old @history).row(key)
      }
  }

  spec before = @history
  keys = @history.all_with_key(it => it.vote, (request_id, voter_id)).keys()
  prove every key in keys { key.0 == request_id and key.2 == voter_id }
  prove every key: (Text, time.Date, Text) {
    if key.0 == request_id and key.2 == voter_id and @history.row(key) is not none { keys.has(key) }
  }

  for done, key in keys {
    invariant every it: (Text, time.Date, Text) {
      @history.row(it) == if keys[..done].has(it) and it.1 > today { none } else { before.row(it) }
    }

    if key.1 > today { @history.remove(key) }
  }
}
