// Emails people whose votes are about to fade out, so that a vote ends because its owner has
// stopped caring, and not because they forgot.
import smtp
import unicode
import server/backend
import server/jobs
import server/mail
import server/saved_state { Tx }
import ../share/fading
import ./mail_settings
import ./state { database, State, WeakVote }

// A job holds only a user's id, so each try reads their votes as they are by then.
data Reminders {}
Reminders is jobs.Queue { name = "reminders" }

pub fn add_jobs(edit router: backend.Router) {
  router.background(() => jobs.every(database, "queue reminders", fading.day, queue_reminders))
  router.background(() => Reminders {}.run_calls(database, :one_peer, job => remind(job.value)))
}

// A vote is weak for two periods, so one email in each period can't miss it.
fn queue_reminders(edit db: State, edit tx: Tx) {
  for id in db.names.all().keys() {
    if db.reminded_at.get(id) is some(last_time) and tx.now - last_time < fading.period { continue }
    if db.votes_to_remind_of(id, tx.now).is_empty() { continue }
    db.reminded_at.put(id, tx.now)
    Reminders {}.add(edit tx, id, id)
  }
}

// If this fails, it's called again later.
fn remind(user_id: Str) {
  member = database.members().get(user_id) else return
  weak_votes = database.state().votes_to_remind_of(user_id, Clock.now())
  if member.disabled or weak_votes.is_empty() { return }

  address = smtp.Address.parse_international(member.name) else return
  mailer = mail_settings.mailer()
  message = smtp.Mail {
    sender: smtp.Mailbox { name: "Votes That Fade", address: mailer.sender },
    to: [smtp.Mailbox { name: "", address }],
    subject: "Do you still need these?",
    text: reminder_text(weak_votes, mail_settings.site_url()),
  }

  with mail.Transport = mailer.relay { jobs.require_sent(mail.try_send("", message)) }
}

fn reminder_text(weak_votes: [WeakVote], site_url: Href) -> Text {
  // A title that was saved by an earlier release may have line breaks.
  lines = weak_votes.map(it => {
    "- {unicode.words(it.title).join(" ")} ({it.points.with_noun("point", "points")} left)"
  })

  votes_link: Href = "{site_url}/votes"
  account_link: Href = "{site_url}/account"
  """
    These votes of yours have nearly faded:

    {lines.join("\n")}

    Renew the ones that you still need at {votes_link}
    If you do nothing, they'll stop counting.

    You can turn these emails off at {account_link}
    """
}
