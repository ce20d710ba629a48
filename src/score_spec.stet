// What a request's figures mean, in terms of the saved rows. Only claims use this. It goes through
// the whole table and calls nothing in state/scores.stet, so that one slip can't change both.
part of state

spec fn State.vote_rows(self, request_id: Str) -> [((Text, Text), Vote)] {
  claim result.strictly_sorted((a, b) => a.0 < b.0)
  claim every (key, vote) in result { key.0 == request_id and @votes.row(key) == vote }
  claim every key: (Text, Text) {
    if key.0 == request_id and @votes.row(key) is some(vote) { result.has((key, vote)) }
  }

  @votes.entries().filter(row => row.0.0 == request_id)
}

pub spec fn State.saved_vote(self, request_id: Str, voter_id: Str) -> Vote? {
  @votes.row((request_id, voter_id))
}

pub spec fn State.has_same_votes_except(self, before: State, request_id: Str) -> Bool {
  every key: (Text, Text) {
    key.0 == request_id or @votes.row(key) == before.votes.row(key)
  }
}

pub spec fn State.has_same_votes_as(self, before: State) -> Bool {
  identical(@votes, before.votes) and identical(@history, before.history)
}

// One for each person who has voted for the request, even if they've let go.
spec fn State.saved_votes(self, request_id: Str) -> [Vote] {
  @vote_rows(request_id).map(row => row.1)
}

// Whether these are the right figures for a request that's on the board. `Vote.points` and
// `Request.clock` have claims of their own, from the brief.
pub spec fn State.has_support(self, request_id: Str, now: Moment, support: Support) -> Bool {
  request = @requests.row(request_id) else return false
  (votes, at) = (@saved_votes(request_id), request.clock(now))
  support.strength == votes.sum(vote => Int(vote.points(at)))
    and support.backers == votes.count(vote => vote.points(at) > 0)
    and support.ever_voted == votes.size
}

// Whether this is the right label for a person's comments. Its points are their term in the sum
// that `has_support` makes the score.
pub spec fn State.has_backing(
  self,
  request_id: Str,
  voter_id: Str,
  now: Moment,
  backing: Backing?,
) -> Bool {
  request = @requests.row(request_id) else return backing is none
  if request.merge is not none { return backing is none }
  match @saved_vote(request_id, voter_id) {
    none => backing is none
    some(:let_go) => backing is some(:let_go)
    some(vote) => backing is some(:held(points)) and points == vote.points(request.clock(now))
  }
}

// What the request's votes are worth at this moment, whether or not its score is frozen.
pub spec fn State.worth_at(self, request_id: Str, at: Moment) -> Int {
  @saved_votes(request_id).sum(vote => Int(vote.points(at)))
}

// Whether the other board has the same votes for each request, though they may be other people's.
// The history and the reminders say whose they are too, so those may differ in any way.
pub spec fn State.differs_only_in_voters(self, other: State) -> Bool {
  identical(@names, other.names)
    and identical(@requests, other.requests)
    and identical(@comments, other.comments)
    and every id: Text {
      is_permutation(@saved_votes(id), other.saved_votes(id))
        and @votes.count_in(:under(id)) == other.votes.count_in(:under(id))
    }
}

pub proof fn State.support_hides_voters(self, other: State, now: Moment) {
  require @differs_only_in_voters(other)

  claim every id: Text, ours: Support, theirs: Support {
    if @has_support(id, now, ours) and other.has_support(id, now, theirs) { ours == theirs }
  }
}

pub proof fn State.worth_hides_voters(self, other: State, id: Str, now: Moment) {
  require @differs_only_in_voters(other)

  claim @worth_at(id, now) == other.worth_at(id, now)

  prove is_permutation(@saved_votes(id), other.saved_votes(id))
}
