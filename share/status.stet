// Where a request stands.

pub type Status = open | planned | shipped | declined

pub fn Status.is_frozen(self) -> Bool { self is :planned | :shipped }

// Choosing the same status again is how a product manager rewrites their note.
pub table Status.can_become(self, next: Status) -> Bool {
  :open or :declined | :shipped           => false
  :shipped           | :open or :declined => false
  _                  | _                  => true
}

// The way to and from shipped is through planned, and every other step is allowed.
claim every from: Status, to: Status {
  from.can_become(to)
    == (from == to or from == :planned or to == :planned or (from != :shipped and to != :shipped))
}
