// What a vote is worth as time passes.

pub const full_strength = 6
pub const day = 24h

// A vote loses a point each time that this much has passed.
pub const period = day * 30

pub type Points = Int where 0 <= it <= full_strength

// Casting a vote counts as its first renewal.
pub type Vote = held(renewed_at: Moment) | let_go

// The claims spell out the brief's numbers, so that a slip in a constant can't pass.
pub fn Vote.points(self, at: Moment) -> Points {
  claim match self {
    :held(renewed_at) if renewed_at <= at => result == max(0, 6 - (at - renewed_at) / 720h)
    :held(_) => result == 6
    :let_go => result == 0
  }

  :held(renewed_at) = self else return 0

  // If the clock is set back, a renewal is in the future. That mustn't earn extra points.
  if at < renewed_at { return full_strength }
  full_strength - min((at - renewed_at) / period, full_strength)
}

// When the vote next loses a point, or none if it has nothing left to lose.
pub fn Vote.next_drop(self, at: Moment) -> Moment? {
  claim (result is none) == (@points(at) == 0)

  // This leaves out only a drop at the last Moment, in the year 20237, which `+` can't go past.
  claim if result is some(drop) and drop < drop + 1us {
    at < drop and @points(drop - 1us) == @points(at) and @points(drop) == @points(at) - 1
  }

  :held(renewed_at) = self else return none
  points = @points(at)
  if points == 0 { return none }
  renewed_at + period * (full_strength - points + 1)
}

// The one vote that someone is left with when two requests are merged. They may have had no other.
pub fn Vote.merged_with(self, other: Vote?) -> Vote {
  claim result == self or other == result
  claim every at: Moment {
    result.points(at) == max(@points(at), other?.points(at) else 0)
  }

  some(:held(other_renewal)) = other else return self
  :held(renewed_at) = self else return :held(other_renewal)
  :held(max(renewed_at, other_renewal))
}

pub proof fn waiting_never_strengthens_a_vote(vote: Vote, earlier: Moment, later: Moment) {
  claim if earlier <= later { vote.points(later) <= vote.points(earlier) }
}

pub proof fn renewing_never_weakens_a_vote(last_renewal: Moment, now: Moment, at: Moment) {
  claim if last_renewal <= now {
    Vote.held(now).points(at) >= Vote.held(last_renewal).points(at)
  }
}

pub proof fn a_forgotten_vote_stops_counting(renewed_at: Moment, at: Moment) {
  claim (Vote.held(renewed_at).points(at) == 0) == (at - renewed_at >= 24h * 180)
}
