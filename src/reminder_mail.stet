// Emails people whose votes are about to fade out, so that a vote ends because its owner has
// stopped caring, and not because they forgot.
import logging
import smtp
import server/backend
import server/jobs
import server/mail
import server/saved_state { Tx }
import ../share/fading
import ./mail_settings
import ./state { database, State, WeakVote }

// A job holds only a user's id, so each try reads their votes as they are by then.
data Reminders {}
Reminders is jobs.Queue { name = "reminders" }

pub fn add_jobs(edit router: backend.Router) {
  router.background(() => jobs.every(database, "queue reminders", fading.day, queue_reminders))
  router.background(() => Reminders {}.run(database, :one_peer, job => remind(job.value), record))
}

// A vote is weak for two periods, so one email in each period can't miss it.
fn queue_reminders(edit db: State, edit tx: Tx) {
  for id in db.names.all().keys() {
    if not is_due(db, id, tx.now) or db.votes_to_remind_of(id, tx.now).is_empty() { continue }
    if Reminders {}.count_for(tx, id) == 0 { Reminders {}.add(edit tx, id, id) }
  }
}

fn is_due(db: State, user_id: Str, now: Moment) -> Bool {
  // Whatever date was saved, nobody is kept waiting for an email for over 31 days. A vote is weak
  // for sixty.
  claim if not result {
    db.reminded_at.row(user_id) is some(last) and now - 24h * 30 <= last <= now + 24h
  }

  last_time = db.reminded_at.get(user_id) else return true

  // One that's dated well ahead was sent by a fast clock, and an extra email is better than none.
  now - last_time >= fading.period or last_time - now > fading.day
}

type Outcome = sent | refused | skipped

// The thirty days count from here, since an outage can hold an email up for days. A refusal starts
// them too, so that a dead address isn't tried every night.
fn record(edit db: State, edit tx: Tx, user_id: Text, outcome: Outcome) {
  if outcome != :skipped and is_due(db, user_id, tx.now) { db.reminded_at.put(user_id, tx.now) }
}

// If this fails, it's called again later.
fn remind(user_id: Str) -> Outcome {
  member = database.members().get(user_id) else return :skipped
  weak_votes = database.state().votes_to_remind_of(user_id, Clock.now())
  if member.disabled or weak_votes.is_empty() { return :skipped }

  address = smtp.Address.parse_international(member.name) else return :refused
  mailer = mail_settings.mailer()
  message = smtp.Mail {
    sender: smtp.Mailbox { name: "Votes That Fade", address: mailer.sender },
    to: [smtp.Mailbox { name: "", address }],
    subject: "Do you still need these?",
    text: reminder_text(weak_votes, mail_settings.site_url()),
  }

  with mail.Transport = mailer.relay {
    verdict = mail.try_send("", message)
    if verdict is :give_up(reason, _) {
      logging.warn("a reminder was refused: {reason}")
      return :refused
    }

    jobs.require_sent(verdict)
  }

  :sent
}

fn reminder_text(weak_votes: [WeakVote], site_url: Href) -> Text {
  lines = weak_votes.map(it => "- {it.title} ({it.points.with_noun("point", "points")} left)")
  votes_link: Href = "{site_url}/votes"
  account_link: Href = "{site_url}/account"
  """
    These votes of yours have nearly faded:

    {lines.join("\n")}

    Renew the ones that you still need at {votes_link}
    If you do nothing, they'll stop counting.

    You can turn these emails off at {account_link}
    """
}
