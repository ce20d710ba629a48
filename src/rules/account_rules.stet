// What rules.stet asks of a change to people's names, invitations and reminders.
part of state

fn check_accounts(before: State, after: State, edit tx: Tx) {
  names_are_own = tx.keeps_rule(
    "only a manager can set someone else's name",
    names_only_self(before, after, tx) or is_manager(tx.role),
  )
  proved require names_are_own

  inviters_are_managers = tx.keeps_rule(
    "only a manager is behind an invitation, in their own name",
    invites_as_manager(before, after, tx),
  )
  proved require inviters_are_managers

  reminder_choices_are_own = tx.keeps_rule(
    "nobody turns another's reminders on or off",
    chooses_only_own_reminders(before, after, tx),
  )
  proved require reminder_choices_are_own

  reminders_are_spaced = tx.keeps_rule(
    "a reminder waits thirty days, unless the last is dated over a day ahead",
    spaces_out_reminders(before, after, tx),
  )
  proved require reminders_are_spaced
}

fn names_only_self(before: State, after: State, tx: Tx) -> Bool {
  after.names.all_changes(before.names, (member_id, _, _) => member_id == tx.user_id)
}

fn invites_as_manager(before: State, after: State, tx: Tx) -> Bool {
  after.inviters.all_changes(before.inviters, (_, _, inviter_id) => {
    is_manager(tx.role) and (inviter_id is none or inviter_id == tx.user_id)
  })
}

fn chooses_only_own_reminders(before: State, after: State, tx: Tx) -> Bool {
  after.reminder_choices.all_changes(before.reminder_choices, (id, _, _) => id == tx.user_id)
}

// With a right clock, no saved date is after the present.
fn spaces_out_reminders(before: State, after: State, tx: Tx) -> Bool {
  after.reminded_at.all_changes(before.reminded_at, (_, last_time, new_time) => {
    new_time == tx.now
      and if last_time is some(last) {
        tx.now - last >= 24h * 30 or last - tx.now > 24h
      } else {
        true
      }
  })
}
