// What "open" and "merged" mean, for the server and the page.
//
// A merge is saved beside a request's status, which goes on reading `:open`. So the status only
// says what a manager last decided. To know what a request shows or allows, ask for its phase.
import ./status { Status }

pub type Phase =
  // Only an open request can be voted on, reworded, or merged with another, and only its votes
  // bring a reminder.
  | open

  | planned
  | shipped
  | declined

  // It has left the board, and can only be read or deleted. Its votes count on the kept request.
  | merged

pub table phase_of(status: Status, is_merged: Bool) -> Phase {
  _         | true  => :merged
  :open     | false => :open
  :planned  | false => :planned
  :shipped  | false => :shipped
  :declined | false => :declined
}

// A request on the board is in its status's tab, and takes comments and decisions. Its votes count,
// so it has a score, a chart, voters, labels on its comments, and a row in "Your votes".
pub fn Phase.is_on_board(self) -> Bool { self != :merged }
