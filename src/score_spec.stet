// What a request's figures mean, in terms of the saved rows. Only claims use this. It goes through
// the whole table and shares nothing with voting.stet, so that one slip can't change both.
part of state

spec fn State.vote_rows(self, request_id: Str) -> [((Text, Text), Vote)] {
  claim result.strictly_sorted((a, b) => a.0 < b.0)
  claim every (key, vote) in result { key.0 == request_id and @votes.row(key) == vote }
  claim every key: (Text, Text) {
    if key.0 == request_id and @votes.row(key) is some(vote) { result.has((key, vote)) }
  }

  @votes.entries().filter(row => row.0.0 == request_id)
}

// One for each person who has voted for the request, even if they've let go.
spec fn State.saved_votes(self, request_id: Str) -> [Vote] {
  @vote_rows(request_id).map(row => row.1)
}

// Whether these are the right figures for the request. `Vote.points` and `Request.clock` have
// claims of their own, from the brief.
pub spec fn State.has_support(self, request_id: Str, now: Moment, support: Support) -> Bool {
  request = @requests.row(request_id) else return false
  (votes, at) = (@saved_votes(request_id), request.clock(now))
  support.strength == votes.sum(vote => Int(vote.points(at)))
    and support.backers == votes.count(vote => vote.points(at) > 0)
    and support.ever_voted == votes.size
}
