// Changing and adding up the votes, which no other module can reach.
part of state

// What everyone may know of a request's votes. `backers` counts those that are still worth
// something.
pub data Support { strength: Int, backers: Int, ever_voted: Int }

fn State.votes_for(self, request_id: Str) -> List<Vote> { @votes.all().under(request_id).values() }

pub fn State.support(self, request_id: Str, now: Moment) -> Support {
  tally(@votes_for(request_id), @requests.get(request_id)?.clock(now) else now)
}

pub proof fn time_leaves_a_planned_score_alone(db: State, id: Str, now: Moment, later: Moment) {
  claim if db.requests.row(id) is some(request) and request.status is :planned | :shipped {
    db.support(id, later) == db.support(id, now)
  }
}

fn tally(votes: [Vote], at: Moment) -> Support {
  claim result.strength == votes.sum(vote => Int(vote.points(at)))

  // Nobody can give a request more than six points, or take any from it.
  claim 0 <= result.strength <= 6 * result.ever_voted

  Support {
    strength: votes.sum(vote => Int(vote.points(at))),
    backers: votes.count(vote => vote.points(at) > 0),
    ever_voted: votes.size,
  }
}

// The voter is whoever made the change, so there's no way to name another.
pub fn State.save_vote(edit self, tx: Tx, request_id: Str, vote: Vote) {
  @votes.put((request_id, tx.user_id), vote)
  @history.put((request_id, time.date(tx.now), tx.user_id), vote)
}
