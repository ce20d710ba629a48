// The rules that every change has to follow, whichever mutation, job or sign-up made it. A change
// that breaks one saves nothing. Each `proved require` has `stet prove` show that none can.
part of state

pub State is saved_state.Stored {
  keeps_members = true
  keeps_jobs = true
  staff_role = Role.manager.rank()  // The lowest rank for an export that takes `Staff`.

  fn rules(before: State, after: State, edit tx: Tx) {
    // A new table won't compile until it's listed here.
    State { names, requests } = after
    is_manager = tx.role >= Role.manager.rank()

    only_own_name = names.all_changes(before.names, (member_id, _, _) => member_id == tx.user_id)
    tx.guard_rule("only a manager can set someone else's name", only_own_name or is_manager)

    kept_authors = tx.keeps_rule(
      "nobody posts a request in another's name",
      requests.all_new_values(
        before.requests,
        request => request.author_id,
        id => id == tx.user_id,
      ),
    )
    proved require kept_authors
  }
}
