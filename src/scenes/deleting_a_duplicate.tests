import test_tabs { css }
import server/scenarios { TestClient, day, kill, start, wait }
import ../board
import ../comments
import ../helpers/accounts { invited, joined, signed_in }
import ../helpers/actions { comment_on, delete_request, mark, merge_into, merged_away, posted }
import ../helpers/readings { figures, titles }
import ../helpers/screens { own_votes }
import ../main { play }
import ../requests
import ../similar

with scenarios, test_tabs

data Leak {
  bo: TestClient,
  cy: TestClient,
  pat: TestClient,
  csv: Text,
  download: Text,
  sheet: Text,
}

// Ann posts on day 0. On day 40, Pat merges Cy's request into Bo's, and that into Ann's.
fn leak() -> Leak {
  (bo, cy, (pat, _)) = (joined("bo"), joined("cy"), invited("pat", :manager))
  csv = posted(joined("ann"), "Export to CSV")
  wait(day * 40)
  (download, sheet) = (posted(bo, "Download", "my API key is 123"), posted(cy, "Spreadsheet"))
  comment_on(bo, download, "Please don't share that.")
  merge_into(pat, sheet, download)
  merge_into(pat, download, csv)
  Leak { bo, cy, pat, csv, download, sheet }
}

fn delete_by_form(manager: TestClient, id: Str) {
  tab = manager.open_tab("/requests/{id}")
  tab.click(css(".byline button", text: "Delete"))
  expect tab.texts(css("dialog p"))
    == ["Its wording and comments go for good. Its votes stay with the kept request."]
  tab.click("Delete it")
  tab.close()
}

test "a manager deletes a merged request by itself, and its votes stay with the kept one" {
  play(() => {
    Leak { bo, cy, pat, csv, download, sheet } = leak()
    expect figures(bo, csv) == (17, 3)
    chart = bo.send(Server.requests.trend(csv))
    tab = bo.open_tab("/requests/{download}")
    expect tab.is_visible("my API key is 123") and tab.count(css(".byline button")) == 0
    expect delete_request(bo, download) fails e and e.message == merged_away

    delete_by_form(pat, download)
    tab.reload()
    expect tab.is_visible("That request isn't on the board. It may have been deleted.")
    expect bo.send(Server.comments.list(download, 1)).comments.is_empty()
    expect titles(bo, search: "API key").is_empty()
    expect bo.send(Server.similar.to_title("Download")).is_empty()
    expect figures(bo, csv) == (17, 3) and bo.send(Server.requests.trend(csv)) == chart

    tab.visit("/requests/{sheet}")
    tab.click("Export to CSV")
    expect tab.texts(css(".merged-in a")) == ["Spreadsheet"]
    tab.close()
    row: List<Text> = ["Export to CSV", "Worth 6 points, and drops to 5 on May 10."]
    expect own_votes(bo) == row
    expect own_votes(cy) == row + ["Includes your vote for “Spreadsheet”."]

    wait(day * 30)
    kill()
    start([])
    expect figures(bo, csv) == (14, 3)
  })
}

test "deleting one leaves a frozen score alone, and it no longer counts as merged into the kept one" {
  play(() => {
    Leak { pat, csv, download, .. } = leak()
    mark(pat, csv, :planned)
    wait(day * 30)
    delete_by_form(pat, download)
    expect figures(pat, csv) == (17, 3)

    mark(pat, csv, :declined)
    tab = pat.open_tab("/requests/{csv}")
    tab.click("Delete")
    expect tab.has_text(css("dialog"), "1 merged request goes too")
  })
}

test "a manager who was asked about deleting an open request doesn't delete it once it's merged" {
  play(() => {
    (pat, _) = invited("pat", :manager)
    (id, kept) = (posted(pat, "Night mode"), posted(pat, "Dark mode"))
    tab = pat.open_tab("/requests/{id}")
    tab.click("Delete")
    merge_into(signed_in("admin"), id, kept)
    wait(2s)
    tab.click("Delete it")
    expect pat.send(Server.requests.one(kept)).merged_in.size == 1

    tab.click("Delete")
    expect tab.has_text(css("dialog"), "Its votes stay with the kept request")
    tab.click("Delete it")
    shown = pat.send(Server.requests.one(kept))
    expect shown.merged_in.is_empty() and shown.may_reword
  })
}
