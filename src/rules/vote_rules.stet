// What rules.stet asks of a change to the votes. A vote is none once it's removed.
part of state

// `keeps_voters` says when a vote may be removed.
fn votes_as_self(before: State, after: State, tx: Tx) -> Bool {
  after.votes.all_changes(before.votes, ((_, voter_id), _, vote) => {
    vote is none or voter_id == tx.user_id
  })
}

fn dates_renewals_now(before: State, after: State, tx: Tx) -> Bool {
  after.votes.all_changes(before.votes, (_, _, vote) => {
    if vote is some(:held(renewed_at)) { renewed_at == tx.now } else { true }
  })
}

fn keeps_voters(before: State, after: State) -> Bool {
  after.votes.all_changes(before.votes, ((id, _), _, vote) => {
    vote is not none or not after.requests.has(id)
  })
}

fn votes_while_open(before: State, after: State) -> Bool {
  after.votes.all_changes(before.votes, ((id, _), _, vote) => {
    vote is none
      or (after.requests.get(id) is some(request)
        and request.status == :open
        and request.merge is none)
  })
}

// A row for a later day is from before the clock was set back, and its voter's next change replaces
// it. So does a merge that moves their vote.
fn keeps_history(before: State, after: State, tx: Tx) -> Bool {
  (today, is_merging) = (time.date(tx.now), is_a_merge(before, after))
  after.history.all_changes(before.history, ((id, day, voter_id), _, vote) => {
    if vote is not none {
      return day == today and vote == after.votes.get((id, voter_id))
    }

    not after.requests.has(id)
      or (day > today
        and (voter_id == tx.user_id or is_merging)
        and after.history.has((id, today, voter_id)))
  })
}

// The chart of a request's past is drawn from the history alone.
fn records_votes(before: State, after: State, tx: Tx) -> Bool {
  after.votes.all_changes(before.votes, ((id, voter_id), _, vote) => {
    vote is none or after.history.get((id, time.date(tx.now), voter_id)) == vote
  })
}

// The history is read in order of date, so a row with a later one would undo this change.
fn records_votes_last(before: State, after: State, tx: Tx) -> Bool {
  after.votes.all_changes(before.votes, (vote_key, _, _) => {
    rows = after.history.all_with_key(it => it.vote, vote_key).keys()
    rows.all(((_, day, _)) => day <= time.date(tx.now))
  })
}
