import test_tabs { css }
import server/scenarios { TestClient }
import ../account { joined, signed_in }
import ../main { play }
import ../merges { figures }
import ../requests { posted }
import ./earlier_release { play_after_upgrade }
import ./merge_dialog { about_to_merge }

with scenarios, test_tabs

test "a new title with a direction code is refused, and what was typed stays" {
  play(() => {
    (ann, title): (TestClient, Text) = (joined("ann"), "Export{each("\u{202e}", "\u{2067}")}")
    (address, button): (Text, Text) =
      each(("/new", "Post request"), ("/requests/{posted(ann, "Download")}/edit", "Save"))
    tab = ann.open_tab(address)
    tab.type("What do you need?", title)
    tab.click(button)
    expect tab.is_visible("Say what you need, in one line of plain text.")
    expect tab.value("What do you need?") == title

    tab.type("What do you need?", "ייצוא לקובץ CSV")
    tab.click(button)
    expect tab.texts(css("h1")) == ["ייצוא לקובץ CSV"]
  })
}

test "a saved title and name are shown without theirs, and the request works as usual" {
  play_after_upgrade("Eve\u{202e}", ["Export\u{202e}", "Export to CSV"], ids => {
    (bo, id) = (joined("bo"), ids[0])
    tab = bo.open_tab("/requests/{id}")
    expect tab.texts(css("h1, .byline > span:last-child"))
      == ["Export", "Posted by Eve on Mar 1, 2027, 9:00 AM"]
    tab.click("Back this: Export")
    tab.type("Your comment", "Yes, please.")
    tab.click("Comment")
    expect figures(bo, id) == (12, 2) and tab.texts(css(".discussion .written")) == ["Yes, please."]

    office = about_to_merge(signed_in("admin"), id, "Export to CSV")
    expect office.texts(css("dialog h2")) == ["Merge “Export” into “Export to CSV”?"]
    expect office.texts(css("dialog .warning"))
      == ["“Export” leaves the board, and its votes move. This can't be undone."]
    office.click("Merge")
    expect office.texts(css(".merged-in a")) == ["Export"]
  })
}
