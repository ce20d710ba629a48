// How far along each of a person's votes is.
import locale
import ../../share/fading { full_strength }
import ../../src/votes { MyVote }
import ./words

// These are in the order in which they need their owner's attention.
pub table Stage | heading: Str       | advice: Str {
  fading        | "Fading"           | "Renew the ones that you still need."
  faded         | "Faded out"        | "These no longer count, but a renewal brings one back to six."
  fresh         | "At full strength" | "There's nothing to do yet."
  decided       | "Decided"          | "Voting has closed on these."
  let_go        | "Let go"           | "If you change your mind, open one and back it again."
}

pub fn stage_of(mine: MyVote) -> Stage {
  if mine.vote is :let_go { return :let_go }
  if mine.status != :open { return :decided }
  if mine.points == full_strength { return :fresh }
  if mine.points == 0 { :faded } else { :fading }
}

pub fn fading_count(my_votes: [MyVote]) -> Int { my_votes.count(mine => stage_of(mine) == :fading) }

// A sentence on what happens to the vote next.
pub fn outlook(mine: MyVote) -> Text {
  :held(renewed_at) = mine.vote else return "You let go of this vote."
  if mine.status.is_frozen() { return "Frozen at {words.points(mine.points)}." }
  drop = mine.next_drop else return "Last renewed on {locale.moment_date(renewed_at)}."
  date = locale.moment_date(drop, :month_and_day)
  "Worth {words.points(mine.points)}, and drops to {mine.points - 1} on {date}."
}
