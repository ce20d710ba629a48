// How a request's support has risen and faded, day by day. Days are in UTC.
part of state

// A request's support at the end of a day.
pub data Sample { day: time.Date, support: Support }

// `past` ends with today, or with the day on which the score froze. `forecast` is what follows if
// nobody votes or renews, and is empty for a frozen score. Both are empty if no vote counts.
pub data Trend { past: List<Sample>, forecast: List<Sample> }

// An older request's days are sampled further apart, so that its chart stays small.
const max_past_samples = 180

pub fn State.trend(self, request_id: Str, now: Moment) -> Trend {
  request = @saved_request(request_id)
  votes = @counted_votes(request_id, request)
  if votes.is_empty() { return Trend { past: [], forecast: [] } }
  last_day = time.date(request.clock(now))
  var past = @replay(request_id, days_to_sample(time.date(request.posted_at), last_day))
  past.push(Sample { day: last_day, support: tally(votes, request.clock(now)) })
  if request.status.is_frozen() { return Trend { past, forecast: [] } }
  Trend { past, forecast: forecast(votes, last_day) }
}

// These begin with `first`, and stop short of `last`.
fn days_to_sample(first: time.Date, last: time.Date) -> List<time.Date> {
  count = max(0, Int(last.day_number()) - first.day_number())
  step = max(1, count.ceil_div(max_past_samples))
  List.filled_by(count.ceil_div(step), i => days_after(first, i * step))
}

fn State.replay(self, request_id: Str, days: [time.Date]) -> List<Sample> {
  changes = @history.all().under(request_id).to_list()
  var votes = Map<Text, Vote>(), applied = 0, samples = List<Sample>()
  for day in days {
    while changes.get(applied) is some(((_, changed_on, voter_id), vote)) and changed_on <= day {
      votes[voter_id] = vote
      applied += 1
    }

    samples.push(sample(votes.values(), day))
  }

  samples
}

// This goes on until nothing is left.
fn forecast(votes: [Vote], today: time.Date) -> List<Sample> {
  var samples = List<Sample>()
  for ahead in 1..=fading.period * fading.full_strength / fading.day {
    next = sample(votes, days_after(today, ahead))
    samples.push(next)
    if next.support.strength == 0 { break }
  }

  samples
}

fn sample(votes: [Vote], day: time.Date) -> Sample {
  Sample { day, support: tally(votes, day.start_of_day() + fading.day - 1us) }
}

fn days_after(day: time.Date, count: Int) -> time.Date {
  day.plus_days(count) else panic("the calendar doesn't end so soon")
}
