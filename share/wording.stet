// What people write. A form shows the message that follows each `where`.
import unicode

pub type Title = Text
  where not unicode.trim(it).is_empty() and it.char_count() <= 100,
    "Say what you need, in up to 100 characters."

pub type Details = Text where it.char_count() <= 4_000, "Keep the details to 4,000 characters."

pub data Wording { title: Title, details: Details }

// A product manager's reason for a decision.
pub type Note = Text where it.char_count() <= 1_000, "Keep the note to 1,000 characters."

pub type CommentText = Text
  where not unicode.trim(it).is_empty() and it.char_count() <= 2_000,
    "Write a comment of up to 2,000 characters."
