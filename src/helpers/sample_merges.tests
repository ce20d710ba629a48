// Requests to merge, whose figures can be worked out by hand.
import server/scenarios { TestClient, day, wait }
import ./accounts { invited, joined, signed_in }
import ./actions { merge_into, posted, vote_for }

pub data Duplicates {
  ann: TestClient,
  bo: TestClient,
  cy: TestClient,
  di: TestClient,
  pat: TestClient,
  csv: Text,
  sheet: Text,
}

// Ann and Cy vote for one on day 0, and Bo, Cy and Di for the other on day 40. It ends on day 75,
// May 15, 2027. Pat is a product manager.
pub fn duplicates() -> Duplicates {
  (ann, bo, cy, di) = (joined("ann"), joined("bo"), joined("cy"), joined("di"))
  csv = posted(ann, "Export to CSV")
  vote_for(cy, csv)
  wait(day * 40)
  sheet = posted(bo, "Download as spreadsheet")
  for voter in [cy, di] { vote_for(voter, sheet) }
  wait(day * 35)
  Duplicates { ann, bo, cy, di, pat: invited("pat", :manager).0, csv, sheet }
}

// Ann posts A on day 0, Bo posts B on day 100, and Cy posts C on day 190. That day Pat merges A
// into B, and the admin merges B into C.
pub fn chain() -> (Text, Text, Text) {
  a = posted(joined("ann"), "Apples")
  wait(day * 100)
  b = posted(joined("bo"), "Bananas")
  wait(day * 90)
  c = posted(joined("cy"), "Cherries")
  merge_into(invited("pat", :manager).0, a, b)
  merge_into(signed_in("admin"), b, c)
  (a, b, c)
}
