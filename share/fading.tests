const cast = Moment.from_seconds(1_800_000_000)
const vote = Vote.held(cast)

test "a vote loses a point at each full thirty days, and not a moment before" {
  (days, points) = each((30, 5), (60, 4), (90, 3), (120, 2), (150, 1), (180, 0))
  expect vote.points(cast + 24h * days - 1ms) == points + 1
  expect vote.points(cast + 24h * days) == points
}

test "a vote stays between zero and six, whatever the clock says" {
  expect vote.points(cast) == 6
  expect vote.points(cast - 24h * 400) == 6
  expect vote.points(cast + 24h * 365_000) == 0
}

test "a vote that was let go is worth nothing" {
  expect Vote.let_go.points(cast) == 0
  expect Vote.let_go.next_drop(cast) is none
}

test "the next drop is at the end of the current thirty days" {
  expect vote.next_drop(cast - 24h * 45) == cast + 24h * 30
  expect vote.next_drop(cast) == cast + 24h * 30
  expect vote.next_drop(cast + 24h * 30) == cast + 24h * 60
  expect vote.next_drop(cast + 24h * 179) == cast + 24h * 180
  expect vote.next_drop(cast + 24h * 180) is none
}

test "a merge keeps the most recently renewed vote that wasn't let go" {
  later = Vote.held(cast + 1ms)
  expect vote.merged_with(later) == later and later.merged_with(vote) == later
  expect vote.merged_with(each(none, some(Vote.let_go), some(vote))) == vote
  expect Vote.let_go.merged_with(vote) == vote
  expect Vote.let_go.merged_with(each(none, some(Vote.let_go))) == :let_go
}
