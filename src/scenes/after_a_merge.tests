import test_tabs { BrowserTab, css }
import server/scenarios { TestClient, day, kill, start, wait }
import ../helpers/accounts { joined, signed_in }
import ../helpers/actions { comment_on, mark, merge_into, merged_away, posted }
import ../helpers/readings { figures }
import ../helpers/sample_merges { Duplicates, chain, duplicates }
import ../helpers/screens { own_votes }
import ../main { play }

with scenarios, test_tabs

test "a voter has one row for the kept request, which names the merged ones that they voted for" {
  play(() => {
    Duplicates { ann, cy, di, pat, csv, sheet, .. } = duplicates()
    merge_into(pat, sheet, csv)
    kill()
    start([])
    for voter in [cy, di] {
      expect own_votes(voter) == [
        "Export to CSV",
        "Worth 5 points, and drops to 4 on Jun 9.",
        "Includes your vote for “Download as spreadsheet”.",
      ]
    }

    expect own_votes(ann) == ["Export to CSV", "Worth 4 points, and drops to 3 on May 30."]
  })
}

test "a vote that has faded out follows a chain of merges, and can be renewed at its end" {
  play(() => {
    _ = chain()
    expect own_votes(signed_in("bo"))[2..] == ["Includes your vote for “Bananas”."]
    tab = signed_in("ann").open_tab("/votes")
    expect tab.texts(css(".stage-faded .summary > *")) == [
      "Cherries",
      "Last renewed on Mar 1, 2027.",
      "Includes your vote for “Apples”.",
      "Includes your vote for “Bananas”.",
    ]

    tab.click("Renew: Cherries")
    expect tab.texts(css(".stage-fresh .summary a")) == ["Cherries"]
  })
}

test "a merged request's screen has its words and a link to the kept one, and no figures" {
  play(() => {
    Duplicates { bo, di, pat, csv, sheet, .. } = duplicates()
    comment_on(di, sheet, "For Excel.")
    merge_into(pat, sheet, csv)
    (reader, buttons): (TestClient, List<Text>) = each((bo, []), (pat, ["Delete"]))
    tab = reader.open_tab("/requests/{sheet}")
    expect tab.texts(css("h1")) == ["Download as spreadsheet"]
    expect tab.texts(css(".byline > *"))
      == ["Merged", "Posted by bo on Apr 10, 2027, 9:00 AM"] + buttons
    expect tab.texts(css(".merge-notice > *"))
      == ["Merged by pat on May 15, 2027. Its votes now count for:", "Export to CSV"]
    expect tab.texts(css(".discussion .written")) == ["For Excel."]
    expect tab.count(css("aside *, .trend, main table, main form")) == 0

    tab.press_in("Export to CSV", "enter")
    expect tab.address() == "/requests/{csv}" and tab.is_visible("19 points")
    expect tab.attribute(css(".trend rect[x='74']"), "data-tip")
      == "May 14, 2027: 8 points, and 2 had voted"
    expect tab.attribute(css(".trend rect[x='75']"), "data-tip")
      == "May 15, 2027: 19 points, and 4 had voted"
    expect not tab.is_visible("For Excel.")
    tab.click("Download as spreadsheet")
    expect tab.address() == "/requests/{sheet}"
  })
}

fn space_between(tab: BrowserTab, upper: Str, lower: Str) -> F64 {
  above = tab.bounding_box(css(upper))
  (tab.bounding_box(css(lower)).y - above.y - above.height).round()
}

test "the heading over the merged requests has as much space above it as the next one" {
  set_time_limit(120s)
  play(() => {
    Duplicates { ann, pat, csv, sheet, .. } = duplicates()
    merge_into(pat, sheet, csv)
    tab = ann.open_tab("/requests/{csv}")
    expect space_between(tab, ".byline", ".merged-in h2")
      == space_between(tab, ".merged-in", ".trend h2")
  })
}

test "the last request kept links to all the others, and deleting it says how many go too" {
  play(() => {
    (a, b, c) = chain()
    admin = signed_in("admin")
    tab = admin.open_tab("/requests/{a}")
    tab.click("Cherries")
    expect tab.texts(css(".merged-in a")) == ["Apples", "Bananas"]
    mark(admin, c, :declined)
    tab.reload()
    tab.click("Delete")
    expect tab.has_text(css("dialog"), "2 merged requests go too")
    tab.click("Delete it")
    for id in [a, b, c] {
      tab.visit("/requests/{id}")
      expect tab.is_visible("That request isn't on the board. It may have been deleted.")
    }
  })
}

// Does the merge, and then presses the button on a screen that has followed it or is still behind.
fn press_after(tab: BrowserTab, button: Str, is_behind: Bool, merge: fn()) {
  if is_behind { tab.set_network(:offline) }
  merge()
  wait(2s)
  expect tab.count(css(".merge-notice")) == if is_behind { 0 } else { 1 }
  tab.click(button)
  tab.set_network(:ok)
  wait(10s)
}

test "a vote from a screen that still shows a merged request as open is refused" {
  play(() => {
    Duplicates { di, pat, csv, sheet, .. } = duplicates()
    tab = di.open_tab("/requests/{sheet}")
    button = "{each("Renew", "Let go")}: Download as spreadsheet"
    press_after(tab, button, true, () => merge_into(pat, sheet, csv))
    expect tab.screen().contains(merged_away) and figures(di, csv) == (19, 4)
  })
}

test "a comment that was begun before a merge is refused, and its text stays" {
  play(() => {
    Duplicates { di, pat, csv, sheet, .. } = duplicates()
    tab = di.open_tab("/requests/{sheet}")
    tab.type("Your comment", "For Excel.")
    press_after(tab, "Comment", each(true, false), () => merge_into(pat, sheet, csv))
    expect tab.has_text(css(".discussion form"), merged_away)
    expect tab.value("Your comment") == "For Excel." and tab.count(css(".discussion li")) == 0

    // There's then no box to put it back in, so the page quotes it.
    tab.reload()
    expect tab.screen().contains("For Excel.")
  })
}

test "so is a manager's decision, and its note stays" {
  play(() => {
    Duplicates { pat, csv, sheet, .. } = duplicates()
    tab = signed_in("admin").open_tab("/requests/{sheet}")
    tab.click("Decline")
    tab.type("Note to customers (optional)", "A duplicate.")
    press_after(tab, "Save decision", each(true, false), () => merge_into(pat, sheet, csv))
    expect tab.has_text(css("dialog"), merged_away)
    expect tab.value("Note to customers (optional)") == "A duplicate."
  })
}

test "so is an author's deleting, or their rewording, which stays" {
  play(() => {
    (ann, admin) = (joined("ann"), signed_in("admin"))
    (id, kept) = (posted(ann, "Night mode"), posted(ann, "Dark mode"))
    tab = ann.open_tab("/requests/{id}")
    if each(true, false) {
      tab.click("Delete")
      press_after(tab, "Delete it", true, () => merge_into(admin, id, kept))
    } else {
      tab.click("Edit")
      tab.type("What do you need?", "Evening mode")
      merge_into(admin, id, kept)
      wait(2s)
      tab.click("Save")
      expect tab.value("What do you need?") == "Evening mode"
    }

    expect tab.screen().contains(merged_away)
  })
}

test "a screen that follows a merge takes back its question about deleting" {
  play(() => {
    ann = joined("ann")
    id = posted(ann, "Night mode")
    tab = ann.open_tab("/requests/{id}")
    tab.click("Delete")
    merge_into(signed_in("admin"), id, posted(ann, "Dark mode"))
    wait(2s)
    expect tab.count(css("dialog")) == 0 and tab.count(css(".merge-notice")) == 1
  })
}

test "a kept request freezes with its combined score, and reopening it warns of the fall" {
  play(() => {
    Duplicates { pat, csv, sheet, .. } = duplicates()
    merge_into(pat, sheet, csv)
    mark(pat, csv, :planned)
    wait(day * 30)
    tab = pat.open_tab("/requests/{csv}")
    expect tab.texts(css(".score .strength strong")) == ["19 points"]
    tab.click("Reopen")
    expect tab.has_text(css("dialog .alert"), "Its score will fall from 19 points to 15")
  })
}
