// The label beside a comment, which says how its writer's vote stands.
import test_tabs { BrowserTab, css }
import server/scenarios { TestClient, becomes_true, day, kill, start, wait }
import ../comments
import ../helpers/accounts { invited, joined, signed_in }
import ../helpers/actions { comment_on, mark, merge_into, posted, vote_for }
import ../main { play }
import ../people
import ../votes

with scenarios, test_tabs

// One for each comment on the screen, which is empty if that has no label.
fn labels(tab: BrowserTab) -> List<Text> {
  List.filled_by(tab.count(css(".discussion li")), i => {
    tab.texts(css(".discussion li:nth-child({i + 1}) .backing")).join(", ")
  })
}

fn has_score(tab: BrowserTab, score: Str) -> Bool { tab.texts(css(".strength strong")) == [score] }

data Discussed {
  id: Text,
  ann: TestClient,
  bo: TestClient,
  cy: TestClient,
  di: TestClient,
  pat: TestClient,
}

// Ann, Bo, Cy and Di have each commented, in that order. It ends on day 65.
fn discussed() -> Discussed {
  (ann, bo, cy, di) = (joined("ann"), joined("bo"), joined("cy"), joined("di"))
  id = posted(ann, "Export to CSV")
  for voter in [bo, cy] { vote_for(voter, id) }
  for writer in [ann, bo, cy, di] { comment_on(writer, id, "We can't work without this.") }
  wait(day * 65)
  bo.send(Server.votes.renew(id))
  cy.send(Server.votes.let_go(id))
  Discussed { id, ann, bo, cy, di, pat: invited("pat", :manager).0 }
}

fn Discussed.opened_by(self, reader: TestClient) -> BrowserTab {
  reader.open_tab("/requests/{@id}")
}

// A tab that's left open would follow every second of a long wait.
fn labels_seen_by(reader: TestClient, id: Str) -> List<Text> {
  tab = reader.open_tab("/requests/{id}")
  seen = labels(tab)
  tab.close()
  seen
}

const on_day_65: List<Text> = ["Backs this · 4 points", "Backs this · 6 points", "Let go", ""]

test "a manager sees how each writer's vote stands" {
  play(() => {
    it = discussed()
    tab = it.opened_by(it.pat)
    expect labels(tab) == on_day_65 and has_score(tab, "10 points")
  })
}

test "a customer sees the label on their own comment, and on nobody else's" {
  play(() => {
    it = discussed()
    expect labels_seen_by(it.ann, it.id) == ["Backs this · 4 points", "", "", ""]
    expect labels_seen_by(it.bo, it.id) == ["", "Backs this · 6 points", "", ""]
    expect labels_seen_by(it.cy, it.id) == ["", "", "Let go", ""]
    expect labels_seen_by(it.di, it.id) == ["", "", "", ""]
    expect it.di.send(Server.comments.list(it.id, 1)).comments.all(shown => shown.backing is none)
  })
}

test "a manager who is made a customer loses the others' labels from an open screen" {
  play(() => {
    (it, (flo, flo_id)) = (discussed(), invited("flo", :manager))
    tab = it.opened_by(flo)
    expect labels(tab) == on_day_65
    signed_in("admin").send(Server.people.set_role(flo_id, :customer))
    expect becomes_true(5s, () => labels(tab) == ["", "", "", ""])
  })
}

test "labels fade, aren't renewed by a comment, and follow a renewal with no reload" {
  play(() => {
    it = discussed()
    wait(day * 95)
    expect labels_seen_by(it.pat, it.id)
      == ["Backs this · 1 point", "Backs this · 3 points", "Let go", ""]

    wait(day * 30)
    comment_on(it.ann, it.id, "Any news?")
    tab = it.opened_by(it.pat)
    expect labels(tab)
      == ["Vote faded out", "Backs this · 2 points", "Let go", "", "Vote faded out"]
    expect has_score(tab, "2 points")

    it.ann.send(Server.votes.renew(it.id))
    expect becomes_true(5s, () => has_score(tab, "8 points"))
    expect labels(tab)
      == ["Backs this · 6 points", "Backs this · 2 points", "Let go", "", "Backs this · 6 points"]
  })
}

test "a label on an open screen drops when the score does, though nothing is saved" {
  play(() => {
    (ann, admin) = (joined("ann"), signed_in("admin"))
    id = posted(ann, "Export to CSV")
    comment_on(ann, id, "For Excel.")
    wait(day * 30 - 1m)
    tab = admin.open_tab("/requests/{id}")
    expect labels(tab) == ["Backs this · 6 points"]
    expect becomes_true(2m, () => has_score(tab, "5 points"))
    expect labels(tab) == ["Backs this · 5 points"]
  })
}

test "labels are frozen while a request is planned or shipped, and fade once it's declined" {
  play(() => {
    it = discussed()
    mark(it.pat, it.id, :planned)
    wait(day * 135)
    kill()
    start([])
    expect labels_seen_by(it.pat, it.id) == on_day_65
    if each(false, true) {
      mark(it.pat, it.id, :shipped)
      expect labels_seen_by(it.pat, it.id) == on_day_65
      mark(it.pat, it.id, :planned)
    }

    mark(it.pat, it.id, :declined)
    expect labels_seen_by(it.pat, it.id)
      == ["Vote faded out", "Backs this · 2 points", "Let go", ""]
    wait(day * 20)
    expect labels_seen_by(it.pat, it.id) == ["Vote faded out", "Backs this · 1 point", "Let go", ""]
  })
}

test "a merge moves a label to the kept request, and leaves none under the merged one" {
  play(() => {
    (ann, cy, pat) = (joined("ann"), joined("cy"), invited("pat", :manager).0)
    kept = posted(ann, "K")
    comment_on(cy, kept, "Nearly what I need.")
    wait(day * 40)
    duplicate = posted(cy, "D")
    comment_on(cy, duplicate, "Just what I need.")
    wait(day * 35)
    expect labels_seen_by(pat, kept) == [""]
    expect labels_seen_by(pat, duplicate) == ["Backs this · 5 points"]

    merge_into(pat, duplicate, kept)
    for reader in [pat, cy] {
      expect labels_seen_by(reader, kept) == ["Backs this · 5 points"]
      expect labels_seen_by(reader, duplicate) == [""]
    }
  })
}

test "a label goes by the person and not their name, and follows the team's badge" {
  play(() => {
    (first, second) = (invited("sam1", shown_as: "Sam").0, invited("sam2", shown_as: "Sam").0)
    (id, pat) = (posted(joined("ann"), "Export to CSV"), invited("pat", :manager).0)
    for writer in [first, second] { comment_on(writer, id, "Yes, please.") }
    vote_for(second, id)
    expect labels_seen_by(pat, id) == ["", "Backs this · 6 points"]
    expect labels_seen_by(first, id) == ["", ""]

    vote_for(pat, id)
    comment_on(pat, id, "I want it too.")
    expect pat.open_tab("/requests/{id}").texts(css(".discussion li:last-child .heading > *"))[..3]
      == ["pat", "Product team", "Backs this · 6 points"]

    // The badge is public, but a manager's vote is as private as anyone's.
    expect labels_seen_by(second, id) == ["", "Backs this · 6 points", ""]
  })
}

test "a label fits on a phone, beside the longest name and the team's badge" {
  set_time_limit(120s)
  play(() => {
    name = each("W".repeat(100), "Wilhelmina".pad_end(20).repeat(5))
    (pat, _) = invited("pat", :manager, shown_as: name)
    id = posted(pat, "Export to CSV")
    comment_on(pat, id, "I want it too.")
    tab = pat.open_tab("/requests/{id}")
    tab.resize(320, 640)
    expect labels(tab) == ["Backs this · 6 points"]
    for part in ["html", "main", ".discussion .heading", ".backing"] {
      expect not tab.overflows_horizontally(css(part))
    }

    // The list of voters has the name too, and a table that's too wide scrolls in a box of its own.
    last_cell = tab.bounding_box(css("tbody td:last-child"))
    expect last_cell.x + last_cell.width <= 320.0
  })
}

test "each of a person's comments has the same label, on every page" {
  play(() => {
    ann = joined("ann")
    id = posted(ann, "Export to CSV")
    for number in 1..=51 { comment_on(ann, id, "{number}") }
    wait(day * 35)
    tab = ann.open_tab("/requests/{id}")
    expect labels(tab) == List.filled(50, Text("Backs this · 5 points"))
    tab.click("Next page")
    expect labels(tab) == ["Backs this · 5 points"]

    tab.click("Let go: Export to CSV")
    expect labels(tab) == ["Let go"]
    tab.click("Previous page")
    expect labels(tab) == List.filled(50, Text("Let go"))
  })
}
