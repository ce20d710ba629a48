// Which of a person's votes to remind them of. reminder_mail.stet sends the email.
part of state

pub data WeakVote { title: Text, points: Int }

pub fn State.wants_reminders(self, user_id: Str) -> Bool {
  @reminder_choices.get(user_id) else true
}

// This takes anyone's id, so a claim in main.stet keeps it from every query and mutation.
pub fn State.votes_to_remind_of(self, user_id: Str, now: Moment) -> List<WeakVote> {
  var weak_votes = List<WeakVote>()
  if not @wants_reminders(user_id) { return weak_votes }
  for row in @votes.all_with_key(it => it.voter, user_id) {
    points = row.value().points(now)
    if points is not 1 | 2 { continue }
    request = @find_request(row.key().0) else panic("votes are deleted with their request")
    if request.phase() == :open {
      weak_votes.push(WeakVote { title: title_for_email(request), points })
    }
  }

  weak_votes
}
