// Whether someone wants an email before their votes fade out. reminder_mail.stet sends it.
import server/backend { User }
import ./state { State }

export query are_on(user: User, db: State) -> Bool { db.wants_reminders(user.id) }

export mutation turn(user: User, edit db: State, is_on: Bool) {
  db.reminder_choices.put(user.id, is_on)
}
