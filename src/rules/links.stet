// How the tables agree with one another. rules.stet has each change keep that, and has a release
// test the rows that it starts on.
part of state

// A proof may rely on this, since a new board has it and the invariants are proved to keep it.
pub spec fn State.is_valid(self) -> Bool {
  has_authors_votes = every id: Text {
    if @requests.row(id) is some(request) { @votes.row((id, request.author_id)) is not none }
  }

  has_no_stray_votes = every key: (Text, Text) {
    @votes.row(key) is none or @requests.row(key.0) is not none
  }

  has_authors_votes and has_no_stray_votes and @has_no_dead_ends()
}

spec fn State.has_no_dead_ends(self) -> Bool {
  every id: Text {
    if @requests.row(id)?.merge is some(merge) {
      @requests.row(merge.kept_id) is some(kept) and kept.merge is none
    }
  }
}

pub proof fn a_new_board_is_valid() { claim State {}.is_valid() }

// This could be broken by a change to either table.
fn authors_have_votes(before: State, after: State) -> Bool {
  new_authors_vote = after.requests.all_changes(before.requests, (id, old_row, new_row) => {
    request = new_row else return true
    old_row?.author_id == request.author_id or after.votes.has((id, request.author_id))
  })

  their_votes_stay = after.votes.all_changes(before.votes, ((id, voter_id), _, vote) => {
    vote is not none or after.requests.get(id)?.author_id != voter_id
  })

  new_authors_vote and their_votes_stay
}

fn rows_have_requests(before: State, after: State) -> Bool {
  State { requests, votes, history, comments, .. } = after
  votes.all_changes(before.votes, (key, _, row) => row is none or requests.has(key.0))
    and history.all_changes(before.history, (key, _, row) => row is none or requests.has(key.0))
    and comments.all_changes(before.comments, (key, _, row) => row is none or requests.has(key.0))
}

fn leaves_nothing_behind(before: State, after: State) -> Bool {
  State { requests, votes, history, comments, .. } = after
  requests.all_changes(before.requests, (id, _, request) => {
    request is not none
      or (votes.count_under(id) == 0
        and history.count_under(id) == 0
        and comments.count_under(id) == 0)
  })
}

// This could be broken by a change to the merged request, or to the kept one.
fn merges_lead_to_the_board(before: State, after: State) -> Bool {
  new_merges_lead_there = after.requests.all_changes(before.requests, (_, _, row) => {
    merge = row?.merge else return true
    is_on_the_board(after.requests.get(merge.kept_id))
  })

  kept_requests_stay = after.requests.all_changes(before.requests, (id, old_row, new_row) => {
    not is_on_the_board(old_row) or is_on_the_board(new_row) or after.merged_ids(id).is_empty()
  })

  new_merges_lead_there and kept_requests_stay
}

fn is_on_the_board(row: Request?) -> Bool { row is some(request) and request.merge is none }
