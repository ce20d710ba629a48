// What a merge does to the tables. It's the only time that a vote is saved by anyone but its owner.
part of state

// The two have to have passed `check_may_merge`.
pub fn State.merge(edit self, tx: Tx, id: Str, kept_id: Str) {
  claim if (old self).has_no_dead_ends() and id != kept_id and not (old self).is_merged(kept_id) {
    @has_no_dead_ends()
  }

  // The proof of the rule on moving votes is too slow without this.
  claim if succeeds {
    every key: (Text, Text) {
      kept_key: (Text, Text) = (kept_id, key.1)
      if key.0 == id and (old @votes).row(key) is not none {
        is_the_fresher(@votes.row(kept_key), (old @votes).row(key), (old @votes).row(kept_key))
      }
    }
  }

  (request, kept) = (@saved_request(id), @saved_request(kept_id))
  merge = Merge { kept_id, manager_id: tx.user_id, made_at: tx.now }
  @lead_on(id, kept_id)
  @requests.put(id, Request { ..request, merge, revision: request.revision + 1 })
  @requests.put(kept_id, Request { ..kept, revision: kept.revision + 1 })
  @move_votes(time.date(tx.now), id, kept_id)
}

// The figures that a merge would give the kept request. They show how many people voted for both,
// so only a manager is told.
pub fn State.support_if_merged(
  self,
  _manager: Staff,
  id: Str,
  kept_id: Str,
  now: Moment,
) -> Support {
  var votes = Map<Text, Vote>()
  for row in @votes.all().under(kept_id) { votes[row.key().1] = row.value() }
  for row in @votes.all().under(id) {
    voter_id = row.key().1
    votes[voter_id] = row.value().merged_with(votes.get(voter_id))
  }

  tally(votes.values(), now)
}

// Has the requests that lead to one lead to the other.
fn State.lead_on(edit self, id: Str, kept_id: Str) {
  claim identical(self, State { ..old self, requests: @requests })
  claim every other: Text {
    @requests.row(other) == match (old @requests).row(other) {
      some(request) if request.merge?.kept_id == id => some(request.led_to(kept_id))
      row => row
    }
  }

  claim @requests.sum_change(old @requests, one_if_merged) == 0

  spec before = @requests
  merged_ids = @merged_ids(id)
  for done, merged_id in merged_ids {
    invariant every other: Text {
      @requests.row(other) == match before.row(other) {
        some(request) if merged_ids[..done].has(other) => some(request.led_to(kept_id))
        row => row
      }
    }

    invariant @requests.sum_change(before, one_if_merged) == 0

    request = @requests.get(merged_id) else panic("the id came from the table")
    @requests.put(merged_id, request.led_to(kept_id))
  }
}

fn Request.led_to(self, kept_id: Str) -> Request {
  Request { ..self, merge: @merge.map(it => Merge { ..it, kept_id }), revision: @revision + 1 }
}

fn State.move_votes(edit self, today: time.Date, id: Str, kept_id: Str) {
  require id != kept_id

  claim identical(self, State { ..old self, votes: @votes, history: @history })
  claim @has_moved(old self, today, id, kept_id, [])

  spec before = self
  keys = @votes.keys_in(:under(id))
  for done, key in keys {
    invariant identical(self, State { ..before, votes: @votes, history: @history })
    invariant @has_moved(before, today, id, kept_id, keys[done..])

    vote = @votes.get(key) else panic("the key came from the table")
    @put_vote(today, kept_id, key.1, vote.merged_with(@votes.get((kept_id, key.1))))
  }
}

// Whether the only change to the votes and the history is that one request's votes have been moved,
// apart from those that are waiting.
spec fn State.has_moved(
  self,
  before: State,
  today: time.Date,
  id: Str,
  kept_id: Str,
  waiting: [(Text, Text)],
) -> Bool {
  has_votes = every key: (Text, Text) {
    @votes.row(key) == match before.votes.row((id, key.1)) {
      some(vote) if key.0 == kept_id and not waiting.has((id, key.1)) =>
        some(vote.merged_with(before.votes.row(key)))
      else => before.votes.row(key)
    }
  }

  has_history = every key: (Text, time.Date, Text) {
    is_moved = before.votes.row((id, key.2)) is not none and not waiting.has((id, key.2))
    @history.row(key)
      == if key.0 != kept_id or key.1 < today or not is_moved {
        before.history.row(key)
      } else if key.1 == today {
        @votes.row((kept_id, key.2))
      } else {
        none
      }
  }

  has_votes and has_history
}
