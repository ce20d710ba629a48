// What people write. A form shows the message that follows each `where`.
import unicode

pub type Title = Text
  where not unicode.trim(it).is_empty() and it.char_count() <= 100,
    "Say what you need, in up to 100 characters."

// A title is the link to its request, and a line in other people's email. This isn't in Title's
// `where`, since a title that's already saved has to stay readable even if it fails.
pub fn is_one_visible_line(title: Str) -> Bool {
  claim if result { has_no_direction_codes(title) }

  shows_something(title) and not title.chars.any(is_control_or_line_break)
}

// Those are Unicode's embeddings, overrides and isolates, which can turn the words that follow them
// backwards.
pub spec fn has_no_direction_codes(text: Str) -> Bool {
  text.chars.all(c => not (0x202a <= Int(c) <= 0x202e or 0x2066 <= Int(c) <= 0x2069))
}

pub fn shows_something(text: Str) -> Bool { text.chars.any(is_visible) }

// U+2800 is the blank of Braille.
fn is_visible(c: Char) -> Bool {
  unicode.is_printable(c)
    and c is not ' ' | '\u{2800}'
    and unicode.mark_category(c) is none
    and not unicode.is_default_ignorable(c)
}

// A direction code counts as a control, and a tab doesn't.
fn is_control_or_line_break(c: Char) -> Bool {
  is_direction_code(c)
    or (c != '\t' and unicode.category(c) is :control | :line_separator | :paragraph_separator)
}

fn is_direction_code(c: Char) -> Bool { c is '\u{202a}'..='\u{202e}' | '\u{2066}'..='\u{2069}' }

// Names and titles are shown among our own words, so they go through this first.
pub fn without_direction_codes(text: Str) -> Text {
  claim has_no_direction_codes(result)
  claim if has_no_direction_codes(text) { result == text }

  if not text.chars.any(is_direction_code) { return text }
  var kept = ""
  for c in text.chars {
    if not is_direction_code(c) { kept.push_char(c) }
  }

  kept
}

pub type Details = Text where it.char_count() <= 4_000, "Keep the details to 4,000 characters."

pub data Wording { title: Title, details: Details }

// A product manager's reason for a decision.
pub type Note = Text where it.char_count() <= 1_000, "Keep the note to 1,000 characters."

pub type CommentText = Text
  where not unicode.trim(it).is_empty() and it.char_count() <= 2_000,
    "Write a comment of up to 2,000 characters."

// Each word is looked for in every request, so a long search would keep the server busy.
pub const longest_search = 200

pub type Search = Text where it.char_count() <= longest_search, "That search is too long."
