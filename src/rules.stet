// The rules that every change has to follow, whichever mutation, job or sign-up made it. A change
// that breaks one saves nothing. Each `proved require` has `stet prove` show that none can.
part of state

pub State is saved_state.Stored {
  keeps_members = true
  keeps_jobs = true
  staff_role = Role.manager.rank()  // The lowest rank for an export that takes `Staff`.

  fn rules(before: State, after: State, edit tx: Tx) {
    // A new table won't compile until it's listed here.
    State { names, requests, votes, history } = after
    is_manager = tx.role >= Role.manager.rank()

    only_own_name = names.all_changes(before.names, (member_id, _, _) => member_id == tx.user_id)
    tx.guard_rule("only a manager can set someone else's name", only_own_name or is_manager)

    kept_authors = tx.keeps_rule(
      "nobody posts a request in another's name",
      requests.all_new_values(
        before.requests,
        request => request.author_id,
        id => id == tx.user_id,
      ),
    )
    proved require kept_authors

    kept_decisions = tx.keeps_rule(
      "only a manager decides on a request",
      is_manager
        or requests.all_changes(
          before.requests,
          (_, old_row, new_row) => not is_decided(old_row, new_row),
        ),
    )
    proved require kept_decisions

    kept_freeze = tx.keeps_rule(
      "a request's clock stops when it's planned, and stays there",
      requests.all_changes(before.requests, (_, old_row, new_row) => {
        new_row?.frozen_at is none or new_row?.frozen_at == (old_row?.frozen_at else tx.now)
      }),
    )
    proved require kept_freeze

    kept_own_votes = tx.keeps_rule(
      "nobody changes another's vote",
      votes.all_changes(before.votes, ((_, voter_id), _, _) => voter_id == tx.user_id),
    )
    proved require kept_own_votes

    kept_renewal_dates = tx.keeps_rule(
      "a renewal is dated now",
      votes.all_changes(before.votes, (_, _, vote) => {
        if vote is some(:held(renewed_at)) { renewed_at == tx.now } else { true }
      }),
    )
    proved require kept_renewal_dates

    kept_voters = tx.keeps_rule(
      "a request remembers everyone who voted",
      votes.all_changes(
        before.votes,
        ((id, _), _, vote) => vote is not none or not requests.has(id),
      ),
    )
    proved require kept_voters

    kept_closed_voting = tx.keeps_rule(
      "votes only change while their request is open",
      votes.all_changes(before.votes, ((id, _), _, vote) => {
        vote is none or requests.get(id)?.status == :open
      }),
    )
    proved require kept_closed_voting

    kept_history = tx.keeps_rule(
      "the history only records today's votes",
      history.all_changes(before.history, ((id, day, voter_id), _, vote) => {
        if vote is none { return not requests.has(id) }
        day == time.date(tx.now) and vote == votes.get((id, voter_id))
      }),
    )
    proved require kept_history
  }
}

// Whether this change to a request is a decision. A row is none before it's added, and after it's
// removed.
fn is_decided(old_row: Request?, new_row: Request?) -> Bool {
  request = new_row else return false
  request.status != (old_row?.status else :open) or request.decision != old_row?.decision
}
