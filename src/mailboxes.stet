// Which email addresses reach the same person, who would otherwise get a vote with each.
import calls
import error
import unicode
import server/members { Members, NewMember }

// This is only for comparing. Signing in and mail go by the address as it was given.
fn mailbox(address: Str) -> Text {
  (local_part, domain) = address.cut('@')
  unicode.fold_simple("{local_part.cut('+').0}@{domain else ""}")
}

pub proof fn a_tag_makes_no_new_mailbox(plain: Str, tagged: Str, name: Str, tag: Str, domain: Str) {
  require plain == "{name}@{domain}" and tagged == "{name}+{tag}@{domain}"
  require not name.has('@') and not tag.has('@')

  claim mailbox(tagged) == mailbox(plain)
}

// A domain has many spellings outside ASCII, and `mailbox` doesn't guess which of them match.
pub fn check_plain_domain(address: Str) {
  if address.cut('@').1 is some(domain) and not domain.is_ascii() {
    fail calls.invalid(
      "Write the part after the @ in plain letters, or ask for an invitation.",
      field: "email",
    )
  }
}

// `everyone` has the newcomer already, and those who are disabled or only invited.
pub fn check_first_for_mailbox(newcomer: NewMember, everyone: Members) {
  claim succeeds == every other in everyone.list().items {
    other.id == newcomer.id or mailbox(other.name) != mailbox(newcomer.name)
  }

  theirs = mailbox(newcomer.name)
  if everyone.list().items.any(other => other.id != newcomer.id and mailbox(other.name) == theirs) {
    fail error.conflict("This mailbox already has an account.")
  }
}
