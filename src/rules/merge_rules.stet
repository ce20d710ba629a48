// What rules.stet asks of a merge. This calls nothing in state/save_merge.stet, and spells out
// again which vote is kept, so that one slip can't change both.
part of state

fn check_merges(before: State, after: State, edit tx: Tx) {
  only_managers_merge = tx.keeps_rule(
    "only a manager merges, in their own name and dated now",
    merges_as_manager(before, after, tx),
  )
  proved require only_managers_merge

  both_were_open = tx.keeps_rule(
    "a merge is of two open requests, and leaves the rest of each as it was",
    merges_open_requests(before, after),
  )
  proved require both_were_open

  fresher_votes_are_kept = tx.keeps_rule(
    "a merge gives each voter their fresher vote, and changes no other",
    moves_votes(before, after),
  )
  proved require fresher_votes_are_kept

  merged_requests_are_fixed = tx.keeps_rule(
    "a merged request only changes to lead to the last one kept",
    only_redirects_merged_requests(before, after),
  )
  proved require merged_requests_are_fixed

  merged_discussions_are_closed = tx.keeps_rule(
    "nobody comments on a merged request",
    keeps_merged_discussions_closed(before, after),
  )
  proved require merged_discussions_are_closed

  other_requests_are_spared = tx.keeps_rule(
    "deleting a merged request changes no request that stays",
    spares_remaining_requests(before, after),
  )
  proved require other_requests_are_spared
}

// The merge that this change gives a request, if it does.
fn new_merge(old_row: Request?, new_row: Request?) -> Merge? {
  if old_row?.merge is none { new_row?.merge } else { none }
}

fn is_a_merge(before: State, after: State) -> Bool {
  after.requests.total_change(before.requests, one_if_merged) > 0
}

fn one_if_merged(request: Request) -> Int {
  if request.merge is none { 0 } else { 1 }
}

fn merges_as_manager(before: State, after: State, tx: Tx) -> Bool {
  after.requests.all_changes(before.requests, (_, old_row, new_row) => {
    merge = new_merge(old_row, new_row) else return true
    is_manager(tx.role) and merge.manager_id == tx.user_id and merge.made_at == tx.now
  })
}

fn merges_open_requests(before: State, after: State) -> Bool {
  after.requests.all_changes(before.requests, (id, old_row, new_row) => {
    merge = new_merge(old_row, new_row) else return true
    (some(request), some(kept)) = (old_row, before.requests.get(merge.kept_id)) else return false
    id != merge.kept_id
      and request.status == :open
      and kept.status == :open
      and kept.merge is none
      and new_row == Request { ..request, merge, revision: request.revision + 1 }
      and after.requests.get(merge.kept_id) == Request { ..kept, revision: kept.revision + 1 }
  })
}

// A merged request only changes to follow the one that it led to, when that's merged too.
fn only_redirects_merged_requests(before: State, after: State) -> Bool {
  after.requests.all_changes(before.requests, (_, old_row, new_row) => {
    (some(earlier), some(request)) = (old_row, new_row) else return true
    merge = earlier.merge else return true
    next = after.requests.get(merge.kept_id)?.merge else return false
    request == Request {
      ..earlier,
      merge: Merge { ..merge, kept_id: next.kept_id },
      revision: request.revision,
    }
  })
}

fn keeps_merged_discussions_closed(before: State, after: State) -> Bool {
  after.comments.all_changes(before.comments, ((id, _), _, comment) => {
    comment is none or after.requests.get(id)?.merge is none
  })
}

// A change that deletes a merged request only touches the rows of requests that it deletes.
fn spares_remaining_requests(before: State, after: State) -> Bool {
  State { requests, votes, history, comments, .. } = after
  deletes_no_merged_request = requests.all_changes(before.requests, (_, old_row, new_row) => {
    old_row?.merge is none or new_row is not none
  })

  deletes_no_merged_request
    or (requests.all_changes(before.requests, (_, _, row) => row is none)
      and votes.all_changes(before.votes, (key, _, _) => not requests.has(key.0))
      and history.all_changes(before.history, (key, _, _) => not requests.has(key.0))
      and comments.all_changes(before.comments, (key, _, _) => not requests.has(key.0)))
}

// In a merge, this takes the place of the rules that keep a vote in its owner's hands.
fn moves_votes(before: State, after: State) -> Bool {
  after.requests.all_changes(before.requests, (id, old_row, new_row) => {
    Merge { kept_id, .. } = new_merge(old_row, new_row) else return true
    moves_each = before.votes.keys_in(:under(id)).all(key => {
      kept_key: (Text, Text) = (kept_id, key.1)
      is_the_fresher(after.votes.get(kept_key), before.votes.get(key), before.votes.get(kept_key))
    })

    moves_each
      and after.votes.all_changes(before.votes, ((request_id, voter_id), _, _) => {
        request_id == kept_id and before.votes.has((id, voter_id))
      })
      and after.history.all_changes(before.history, ((request_id, _, voter_id), _, _) => {
        request_id == kept_id and before.votes.has((id, voter_id))
      })
  })
}

fn is_the_fresher(vote: Vote?, first: Vote?, second: Vote?) -> Bool {
  (vote == first or vote == second) and is_as_fresh(vote, first) and is_as_fresh(vote, second)
}

fn is_as_fresh(vote: Vote?, other: Vote?) -> Bool {
  match other {
    none => true
    some(:let_go) => vote is not none
    some(:held(other_renewal)) => vote is some(:held(renewed_at)) and renewed_at >= other_renewal
  }
}
