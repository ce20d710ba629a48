// Adding up the votes, which no other module can reach.
part of state

// What everyone may know of a request's votes. `backers` counts those that are still worth
// something.
pub data Support { strength: Int, backers: Int, ever_voted: Int }

pub fn State.support(self, request_id: Str, now: Moment) -> Support {
  claim if @requests.row(request_id) is some(request) and request.merge is none {
    @has_support(request_id, now, result)
  }

  claim if @requests.row(request_id)?.merge is not none {
    result == Support { strength: 0, backers: 0, ever_voted: 0 }
  }

  request = @requests.get(request_id) else return tally([], now)
  tally(@counted_votes(request_id, request), request.clock(now))
}

pub proof fn time_leaves_a_planned_score_alone(db: State, id: Str, now: Moment, later: Moment) {
  claim if db.requests.row(id) is some(request) and request.status is :planned | :shipped {
    db.support(id, later) == db.support(id, now)
  }
}

fn tally(votes: [Vote], at: Moment) -> Support {
  claim result.strength == votes.sum(vote => Int(vote.points(at)))
  claim result.backers == votes.count(vote => vote.points(at) > 0)
  claim result.ever_voted == votes.size

  // Nobody can give a request more than six points, or take any from it.
  claim 0 <= result.strength <= 6 * result.ever_voted

  Support {
    strength: votes.sum(vote => Int(vote.points(at))),
    backers: votes.count(vote => vote.points(at) > 0),
    ever_voted: votes.size,
  }
}
