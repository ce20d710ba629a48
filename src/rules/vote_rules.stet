// What rules.stet asks of a change to the votes. A vote is none once it's removed.
part of state

fn check_votes(before: State, after: State, edit tx: Tx) {
  votes_are_own = tx.keeps_rule(
    "nobody changes another's vote",
    votes_as_self(before, after, tx) or is_a_merge(before, after),
  )
  proved require votes_are_own

  renewals_are_dated_now = tx.keeps_rule(
    "a renewal is dated now",
    dates_renewals_now(before, after, tx) or is_a_merge(before, after),
  )
  proved require renewals_are_dated_now

  voters_are_remembered = tx.keeps_rule(
    "a request remembers everyone who voted",
    removes_votes_only_with_their_request(before, after),
  )
  proved require voters_are_remembered

  voting_is_open =
    tx.keeps_rule("votes only change while their request is open", votes_while_open(before, after))
  proved require voting_is_open

  earlier_days_are_fixed = tx.keeps_rule(
    "the history only records today's votes",
    rewrites_history_only_from_today(before, after, tx),
  )
  proved require earlier_days_are_fixed

  votes_are_recorded =
    tx.keeps_rule("each change to a vote is in the history", records_votes(before, after, tx))
  proved require votes_are_recorded

  latest_votes_come_last = tx.keeps_rule(
    "a vote's latest change is the last in its history",
    records_votes_last(before, after, tx),
  )
  proved require latest_votes_come_last
}

// `removes_votes_only_with_their_request` says when a vote may be removed.
fn votes_as_self(before: State, after: State, tx: Tx) -> Bool {
  after.votes.all_changes(before.votes, ((_, voter_id), _, vote) => {
    vote is none or voter_id == tx.user_id
  })
}

fn dates_renewals_now(before: State, after: State, tx: Tx) -> Bool {
  after.votes.all_changes(before.votes, (_, _, vote) => {
    if vote is some(:held(renewed_at)) { renewed_at == tx.now } else { true }
  })
}

fn removes_votes_only_with_their_request(before: State, after: State) -> Bool {
  after.votes.all_changes(before.votes, ((id, _), _, vote) => {
    vote is not none or not after.requests.has(id)
  })
}

fn votes_while_open(before: State, after: State) -> Bool {
  after.votes.all_changes(before.votes, ((id, _), _, vote) => {
    vote is none
      or (after.requests.get(id) is some(request)
        and request.status == :open
        and request.merge is none)
  })
}

// A row is only written for today, and only removed with its request or if it's for a later day.
// Such a row is from before the clock was set back, and its voter's next change replaces it. So
// does a merge that moves their vote.
fn rewrites_history_only_from_today(before: State, after: State, tx: Tx) -> Bool {
  (today, is_merging) = (time.date(tx.now), is_a_merge(before, after))
  after.history.all_changes(before.history, ((id, day, voter_id), _, vote) => {
    if vote is not none {
      return day == today and vote == after.votes.get((id, voter_id))
    }

    not after.requests.has(id)
      or (day > today
        and (voter_id == tx.user_id or is_merging)
        and after.history.has((id, today, voter_id)))
  })
}

// The chart of a request's past is drawn from the history alone.
fn records_votes(before: State, after: State, tx: Tx) -> Bool {
  after.votes.all_changes(before.votes, ((id, voter_id), _, vote) => {
    vote is none or after.history.get((id, time.date(tx.now), voter_id)) == vote
  })
}

// The history is read in order of date, so a row with a later one would undo this change.
fn records_votes_last(before: State, after: State, tx: Tx) -> Bool {
  after.votes.all_changes(before.votes, (vote_key, _, _) => {
    rows = after.history.all_with_key(it => it.vote, vote_key).keys()
    rows.all(((_, day, _)) => day <= time.date(tx.now))
  })
}
