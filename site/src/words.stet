// How the screens word statuses and counts.
import ../../share/status { Status }

pub table status_label(status: Status) -> Str {
  :open     => "Open"
  :planned  => "Planned"
  :shipped  => "Shipped"
  :declined => "Declined"
}

pub fn points(count: Int) -> Text { count.with_noun("point", "points") }
pub fn people(count: Int) -> Text { count.with_noun("person", "people") }
pub fn voters(count: Int) -> Text { count.with_noun("voter", "voters") }
