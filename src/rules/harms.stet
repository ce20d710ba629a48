// The harms that the rules are there to prevent, worded from the side of whoever would suffer them.
// Nothing here runs. rules.stet has `stet prove` show that no change does any of them.
part of state

// ## Deciding

// Whether each request that's planned or shipped after a change has, at any time at all, the
// figures that it had just before that change. That covers the change that plans it, and each one
// since.
spec fn keeps_frozen_scores(before: State, after: State, now: Moment) -> Bool {
  every id: Text, support: Support, later: Moment {
    if after.requests.row(id)?.status is some(:planned | :shipped) {
      after.has_support(id, later, support) == before.has_support(id, now, support)
    }
  }
}

// The screen says who gave a request its status, and when. That stays true until it has another.
spec fn remembers_who_decided(before: State, after: State) -> Bool {
  every id: Text {
    if before.requests.row(id) is some(earlier)
        and earlier.decision is some(decision)
        and after.requests.row(id) is some(request)
        and request.status == earlier.status {
      request.decision?.manager_id == decision.manager_id
        and request.decision?.made_at == decision.made_at
    }
  }
}

// ## Rewording and deleting

// Whoever has voted for a request never finds that someone else has reworded it, or has deleted it
// without its being declined or merged. This doesn't count votes, as the rules do.
spec fn keeps_what_others_backed(before: State, after: State, tx: Tx) -> Bool {
  every id: Text, voter_id: Text {
    if before.votes.row((id, voter_id)) is not none
        and voter_id != tx.user_id
        and before.requests.row(id) is some(backed) {
      match after.requests.row(id) {
        some(request) => request.wording == backed.wording
        none => is_turned_down_or_merged(backed)
      }
    }
  }
}

// Nor does anyone whose comment is on a request.
spec fn keeps_what_others_discussed(before: State, after: State, tx: Tx) -> Bool {
  every key: (Text, Text) {
    if before.comments.row(key) is some(comment)
        and comment.author_id != tx.user_id
        and before.requests.row(key.0) is some(discussed) {
      match after.requests.row(key.0) {
        some(request) => request.wording == discussed.wording
        none => is_turned_down_or_merged(discussed)
      }
    }
  }
}

// Nor does a manager whose note is shown on it.
spec fn keeps_what_managers_noted(before: State, after: State) -> Bool {
  every id: Text {
    if before.requests.row(id) is some(noted)
        and noted.decision is some(decision)
        and shows_something(decision.note) {
      match after.requests.row(id) {
        some(request) => request.wording == noted.wording
        none => is_turned_down_or_merged(noted)
      }
    }
  }
}

spec fn is_turned_down_or_merged(request: Request) -> Bool {
  request.merge is not none or request.status == :declined
}

// ## Merging

// From a merge until they next act, each person's vote is worth just what the stronger of their two
// would have been. They have one if they had either, and the table has no room for two.
spec fn keeps_what_merged_votes_are_worth(before: State, after: State) -> Bool {
  every id: Text, voter_id: Text, at: Moment {
    if before.requests.row(id)?.merge is none and after.requests.row(id)?.merge is some(merge) {
      (first, second) =
        (before.saved_vote(id, voter_id), before.saved_vote(merge.kept_id, voter_id))
      match after.saved_vote(merge.kept_id, voter_id) {
        some(vote) => (first is not none or second is not none)
          and vote.points(at) == max(first?.points(at) else 0, second?.points(at) else 0)
        none => first is none and second is none
      }
    }
  }
}

// A merge leaves every other request's votes as they were, along with the moment that they're
// valued at, and so its score.
spec fn keeps_third_scores(before: State, after: State) -> Bool {
  every id: Text, third: Text {
    if before.requests.row(id)?.merge is none
        and after.requests.row(id)?.merge is some(merge)
        and third != merge.kept_id {
      has_same_votes(before, after, third)
        and after.requests.row(third)?.frozen_at == before.requests.row(third)?.frozen_at
    }
  }
}

// Whoever voted for a merged request never finds that deleting it has cost them their vote on the
// kept one, unless that had been declined.
spec fn keeps_moved_votes(before: State, after: State) -> Bool {
  every id: Text, voter_id: Text {
    if before.requests.row(id)?.merge is some(merge) and after.requests.row(id) is none {
      after.saved_vote(merge.kept_id, voter_id) == before.saved_vote(merge.kept_id, voter_id)
        or before.requests.row(merge.kept_id)?.status == :declined
    }
  }
}

// ## For the proofs above

spec fn has_same_votes(before: State, after: State, id: Str) -> Bool {
  every key: (Text, Text) { key.0 != id or after.votes.row(key) == before.votes.row(key) }
}

proof fn other_votes_make_no_difference(before: State, after: State) {
  claim every id: Text {
    if has_same_votes(before, after, id) { identical(after.vote_rows(id), before.vote_rows(id)) }
  } by {
    prove every row in before.vote_rows(id) { after.vote_rows(id).has(row) }
    prove every row in after.vote_rows(id) { before.vote_rows(id).has(row) }
    same_members_sorted(before.vote_rows(id), after.vote_rows(id), (a, b) => a.0 < b.0)
  }
}
