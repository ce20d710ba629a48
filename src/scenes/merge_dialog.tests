import test_tabs { BrowserTab, css }
import server/scenarios { wait }
import ../helpers/accounts { joined, signed_in }
import ../helpers/actions { mark, merge_into, merged_away, posted, reword, vote_for }
import ../helpers/readings { figures }
import ../helpers/sample_merges { Duplicates, duplicates }
import ../helpers/screens { about_to_merge }
import ../main { play }
import ../merges
import ../requests

with scenarios, test_tabs

const start_merging = "Merge into another request"
const search_box = "Search the other open requests"

fn offered(tab: BrowserTab) -> List<Text> { tab.texts(css("[role=option] strong")) }

// The page says this of a form that's taken away, but it mustn't of a search.
fn warns_of_lost_text(tab: BrowserTab) -> Bool { tab.screen().contains("You had typed") }

test "the dialog says what a merge will do, and it does, once, whatever the network does" {
  play(() => {
    Duplicates { pat, csv, sheet, .. } = duplicates()
    tab = about_to_merge(pat, sheet, "Export to CSV")
    expect tab.texts(css("dialog h2")) == ["Merge “Download as spreadsheet” into “Export to CSV”?"]
    expect tab.texts(css(".outcome"))
      == ["“Export to CSV” is kept. It goes from 8 points and 2 voters to 19 points and 4 voters."]
    expect tab.is_visible("This can't be undone.")

    tab.set_network(each(:ok, :lost_request(1), :lost_reply(1)), only: "merges/merge")
    tab.click("Merge")
    expect test_tabs.becomes_true(45s, () => tab.address() == "/requests/{csv}")
    expect tab.is_visible("“Download as spreadsheet” has been merged into this request.")
    expect tab.is_visible("19 points") and tab.is_visible("4 ever voted")
    expect not tab.screen().contains(merged_away) and tab.count(css("dialog")) == 0
    expect not warns_of_lost_text(tab)
  })
}

test "only a manager is offered a merge, and only of an open request into another" {
  play(() => {
    (ann, admin) = (joined("ann"), signed_in("admin"))
    id = posted(ann, "Export")
    expect not ann.open_tab("/requests/{id}").is_visible(start_merging)
    tab = admin.open_tab("/requests/{id}")
    tab.click(start_merging)
    expect tab.is_visible("No other open request was found.")
    tab.type(search_box, "csv")
    for _ in 0..2 { tab.press("escape") }  // The first one clears the search.
    expect tab.count(css("dialog")) == 0 and not warns_of_lost_text(tab)
    tab.click(start_merging)

    (planned, csv) = (posted(ann, "Export to PDF"), posted(ann, "Export to CSV"))
    mark(admin, planned, :planned)
    expect not admin.open_tab("/requests/{planned}").is_visible(start_merging)
    merge_into(admin, posted(ann, "Export a spreadsheet"), csv)
    _ = posted(ann, "Dark mode")
    wait(2s)
    expect offered(tab) == ["Export to CSV", "Dark mode"]
    tab.type(search_box, each("export", "spreadsheet"))
    expect offered(tab) == ["Export to CSV"]
    expect tab.texts(css("[role=option] small")) == ["6 points · ann · Mar 1, 2027"]
    expect ann.send(Server.merges.preview(id, csv)) fails e and e.kind is :forbidden
  })
}

test "a request that's beyond the first page of matches can still be chosen" {
  play(() => {
    admin = signed_in("admin")
    for number in 1..=21 { _ = posted(admin, "Export {number}") }
    tab = admin.open_tab("/requests/{posted(admin, "Download")}")
    tab.click(start_merging)
    expect offered(tab).size == 20
    tab.click(css("dialog nav button", text: "2"))
    expect offered(tab) == ["Export 21"]
  })
}

test "cancelling changes nothing" {
  play(() => {
    Duplicates { pat, csv, sheet, .. } = duplicates()
    before = [csv, sheet].map(id => pat.send(Server.requests.one(id)))
    tab = about_to_merge(pat, sheet, "Export to CSV")
    if each(true, false) { tab.click("Choose another") }
    if each(true, false) { tab.click("Cancel") } else { tab.press("escape") }
    expect tab.count(css("dialog")) == 0 and tab.is_focused(start_merging)
    expect not warns_of_lost_text(tab)
    expect [csv, sheet].map(id => pat.send(Server.requests.one(id))) == before
  })
}

test "a merge can be made by keyboard, and a second Enter doesn't confirm it" {
  play(() => {
    Duplicates { ann, pat, csv, sheet, .. } = duplicates()
    vote_for(pat, posted(ann, "Dark mode"))
    tab = pat.open_tab("/requests/{sheet}")
    tab.press_in(start_merging, "enter")
    expect tab.is_focused(search_box) and offered(tab) == ["Dark mode", "Export to CSV"]
    for key in ["down", "enter", "enter"] { tab.press(key) }
    expect tab.is_focused(css("dialog h2")) and figures(pat, csv) == (8, 2)
    for _ in 0..3 { tab.press("tab") }
    expect tab.is_focused("Merge")
    tab.press("enter")
    expect tab.address() == "/requests/{csv}" and tab.is_visible("19 points")
  })
}

test "a vote while the dialog is open is shown and counted, and doesn't stop the merge" {
  play(() => {
    Duplicates { pat, csv, sheet, .. } = duplicates()
    tab = about_to_merge(pat, sheet, "Export to CSV")
    vote_for(joined("ed"), sheet)
    vote_for(joined("fay"), csv)
    wait(2s)
    expect tab.has_text(css(".outcome"), "from 14 points and 3 voters to 31 points and 6 voters")
    tab.click("Merge")
    expect figures(pat, csv) == (31, 6)
  })
}

test "a manager is stopped if either request is reworded while the dialog is open" {
  play(() => {
    (ann, admin) = (joined("ann"), signed_in("admin"))
    (id, kept) = (posted(ann, "Download"), posted(ann, "Export"))
    tab = about_to_merge(admin, id, "Export")
    if each(true, false) { tab.set_network(:offline) }
    reword(ann, each(id, kept), "Music")
    wait(2s)
    tab.click("Merge")
    tab.set_network(:ok)
    wait(10s)
    expect tab.has_text(css("dialog"), "has changed since")
    expect tab.has_text(css("dialog h2"), "“Music”")
    expect ann.send(Server.requests.one(id)).merge is none

    tab.click("Merge")
    expect tab.address() == "/requests/{kept}"
  })
}

test "a manager is told if either request is merged or decided while the dialog is open" {
  play(() => {
    (ann, admin) = (joined("ann"), signed_in("admin"))
    (id, kept, third) = (posted(ann, "Download"), posted(ann, "Export"), posted(ann, "Save"))
    tab = about_to_merge(admin, id, "Export")
    (is_behind, is_merged) = (each(true, false), each(true, false))
    if is_behind { tab.set_network(:offline) }
    if is_merged { merge_into(admin, each(id, kept), third) } else { mark(admin, kept, :planned) }
    if is_behind { tab.click("Merge") }
    tab.set_network(:ok)
    wait(10s)
    reason = if is_merged { merged_away } else { "“Export” has been planned" }
    expect tab.texts(css("dialog"))[0].split_text(reason).list().size == 2  // It's said once.
    expect tab.is_disabled("Merge") and tab.count(css(".outcome")) == 0
    expect ann.send(Server.requests.one(kept)).merged_in.is_empty()
  })
}

test "the longest titles fit on a phone, at each step of a merge and after it" {
  set_time_limit(120s)
  play(() => {
    admin = signed_in("admin")
    for _ in 0..21 { _ = posted(admin, "W".repeat(100)) }
    tab = admin.open_tab("/requests/{posted(admin, "M".repeat(100))}")
    tab.resize(360, 640)
    tab.click(start_merging)
    expect not tab.overflows_horizontally(css("dialog"))
    expect not tab.overflows_horizontally(css("[role=listbox]"))
    tab.click(css("[role=option]:first-of-type"))
    expect not tab.overflows_horizontally(css("dialog"))
    tab.click("Merge")
    expect not tab.overflows_horizontally(css("main"))
    tab.click(css(".merged-in a"))
    expect not tab.overflows_horizontally(css("main"))
    expect not tab.overflows_horizontally(css(".merge-notice"))
  })
}
