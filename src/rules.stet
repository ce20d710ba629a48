// The rules that every change has to follow, whichever mutation, job or sign-up made it. A change
// that breaks one saves nothing. Each `proved require` has `stet prove` show that none can.
part of state

pub State is saved_state.Stored {
  keeps_members = true
  keeps_jobs = true
  staff_role = Role.manager.rank()  // The lowest rank for an export that takes `Staff`.

  fn rules(before: State, after: State, edit tx: Tx) {
    // A new table won't compile until it's listed here.
    State { names, requests, votes } = after
    is_manager = tx.role >= Role.manager.rank()

    only_own_name = names.all_changes(before.names, (member_id, _, _) => member_id == tx.user_id)
    tx.guard_rule("only a manager can set someone else's name", only_own_name or is_manager)

    kept_authors = tx.keeps_rule(
      "nobody posts a request in another's name",
      requests.all_new_values(
        before.requests,
        request => request.author_id,
        id => id == tx.user_id,
      ),
    )
    proved require kept_authors

    kept_own_votes = tx.keeps_rule(
      "nobody changes another's vote",
      votes.all_changes(before.votes, ((_, voter_id), _, _) => voter_id == tx.user_id),
    )
    proved require kept_own_votes

    kept_renewal_dates = tx.keeps_rule(
      "a renewal is dated now",
      votes.all_changes(before.votes, (_, _, vote) => {
        if vote is some(:held(renewed_at)) { renewed_at == tx.now } else { true }
      }),
    )
    proved require kept_renewal_dates

    kept_voters = tx.keeps_rule(
      "a request remembers everyone who voted",
      votes.all_changes(
        before.votes,
        ((id, _), _, vote) => vote is not none or not requests.has(id),
      ),
    )
    proved require kept_voters
  }
}
