// What rules.stet asks of a change to the votes. A vote is none once it's removed.
part of state

// `keeps_voters` says when a vote may be removed.
fn votes_as_self(before: State, after: State, tx: Tx) -> Bool {
  after.votes.all_changes(before.votes, ((_, voter_id), _, vote) => {
    vote is none or voter_id == tx.user_id
  })
}

fn dates_renewals_now(before: State, after: State, tx: Tx) -> Bool {
  after.votes.all_changes(before.votes, (_, _, vote) => {
    if vote is some(:held(renewed_at)) { renewed_at == tx.now } else { true }
  })
}

fn keeps_voters(before: State, after: State) -> Bool {
  after.votes.all_changes(before.votes, ((id, _), _, vote) => {
    vote is not none or not after.requests.has(id)
  })
}

fn votes_while_open(before: State, after: State) -> Bool {
  after.votes.all_changes(before.votes, ((id, _), _, vote) => {
    vote is none or after.requests.get(id)?.status == :open
  })
}

fn keeps_history(before: State, after: State, tx: Tx) -> Bool {
  after.history.all_changes(before.history, ((id, day, voter_id), _, vote) => {
    if vote is none { return not after.requests.has(id) }
    day == time.date(tx.now) and vote == after.votes.get((id, voter_id))
  })
}

// The chart of a request's past is drawn from the history alone.
fn records_votes(before: State, after: State, tx: Tx) -> Bool {
  after.votes.all_changes(before.votes, ((id, voter_id), _, vote) => {
    vote is none or after.history.get((id, time.date(tx.now), voter_id)) == vote
  })
}

// The history is read in order of date, so a row with a later one would undo this change.
fn records_votes_last(before: State, after: State, tx: Tx) -> Bool {
  after.votes.all_changes(before.votes, ((id, voter_id), _, _) => {
    later_rows = after.history.all().under(id).after((id, time.date(tx.now))).keys()
    later_rows.all(key => key.2 != voter_id)
  })
}
