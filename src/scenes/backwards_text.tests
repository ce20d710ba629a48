import test_tabs { css }
import server/scenarios { TestClient, checkpoint, day, wait }
import ../helpers/accounts { id_of, joined, signed_in }
import ../helpers/actions { comment_on, mark, merge_into, posted }
import ../helpers/earlier_release { play_after_upgrade }
import ../helpers/readings { figures, titles }
import ../helpers/screens { about_to_merge }
import ../main { play }
import ../people
import ../similar

with scenarios, test_tabs

test "a new title with a direction code is refused, and what was typed stays" {
  play(() => {
    (ann, title): (TestClient, Text) = (joined("ann"), "Export{each("\u{202e}", "\u{2067}")}")
    (address, button): (Text, Text) =
      each(("/new", "Post request"), ("/requests/{posted(ann, "Download")}/edit", "Save"))
    tab = ann.open_tab(address)
    tab.type("What do you need?", title)
    tab.click(button)
    expect tab.is_visible("Say what you need, in one line of plain text.")
    expect tab.value("What do you need?") == title

    tab.type("What do you need?", "ייצוא לקובץ CSV")
    tab.click(button)
    expect tab.texts(css("h1")) == ["ייצוא לקובץ CSV"]
  })
}

test "a saved title and name are shown without theirs, and the request works as usual" {
  play_after_upgrade("Eve\u{202e}", ["Export\u{202e}", "Export to CSV"], ids => {
    (bo, id) = (joined("bo"), ids[0])
    tab = bo.open_tab("/requests/{id}")
    expect tab.texts(css("h1, .byline > span:last-child"))
      == ["Export", "Posted by Eve on Mar 1, 2027, 9:00 AM"]
    tab.click("Back this: Export")
    tab.type("Your comment", "Yes, please.")
    tab.click("Comment")
    expect figures(bo, id) == (12, 2) and tab.texts(css(".discussion .written")) == ["Yes, please."]

    office = about_to_merge(signed_in("admin"), id, "Export to CSV")
    expect office.texts(css("dialog h2")) == ["Merge “Export” into “Export to CSV”?"]
    expect office.texts(css("dialog .warning"))
      == ["“Export” leaves the board, and its votes move. This can't be undone."]
    office.click("Merge")
    expect office.texts(css(".merged-in a")) == ["Export"]
  })
}

const codes = "\u{202a}\u{202b}\u{202c}\u{202d}\u{202e}\u{2066}\u{2067}\u{2068}\u{2069}"

// JSON may have one as an escape.
fn has_a_code(text: Str) -> Bool {
  codes.chars.any(code => {
    text.contains("{code}") or text.lower_ascii().contains("\\u{Int(code).hex(4)}")
  })
}

test "none of the codes reaches a browser or an email, wherever a title or a name goes" {
  set_time_limit(5m)
  saved: List<Text> = ["Export", "Download", "Print", "Dark mode"].map(it => "{codes}{it}{codes}")
  play_after_upgrade("E{codes}ve", saved + [Text(codes)], ids => {
    (admin, eve, since) = (signed_in("admin"), signed_in("eve"), checkpoint())
    admin.send(Server.people.set_role(id_of(admin, "eve"), :admin))
    admin.send(Server.people.invite(each("Bo{codes}", "{codes}"), "bo@example.com", :customer))
    comment_on(eve, ids[0], "Yes, please.")
    merge_into(eve, ids[1], ids[0])
    for _ in 0..2 { mark(eve, ids[2], :planned) }

    tab = about_to_merge(eve, ids[3], "Export")
    mark(admin, ids[0], :declined)
    wait(2s)
    expect tab.is_visible("“Export” has been declined, and only open requests can be merged.")
    tab.click("Cancel")
    screens: List<Text> = [
      "/", "/?status=planned", "/?status=declined", "/votes", "/people", "/account",
    ]
    for address in screens + ids.flat_map(id => ["/requests/{id}", "/requests/{id}/edit"]) {
      tab.visit(address)
      expect tab.is_visible("Account menu")
    }

    tab.visit("/new")
    tab.type("What do you need?", "Print")
    wait(2s)
    expect tab.is_visible(css("a", text: "Print"))
    expect tab.received_text().contains("Eve") and not has_a_code(tab.received_text())
    tab.close()

    wait(day * 122)
    mail = since.outgoing_calls("MAIL")
    expect mail.any(it => it.body.contains("- Dark mode (2 points left)"))
    expect not mail.any(it => has_a_code(it.body))
  })
}

test "a saved title is searched for and reworded as it's shown" {
  play_after_upgrade("Eve", ["Ex\u{202e}port"], ids => {
    eve = signed_in("eve")
    expect titles(eve, search: "export") == ["Export"]
    expect eve.send(Server.similar.to_title("Export")).size == 1

    tab = eve.open_tab("/requests/{ids[0]}/edit")
    expect tab.value("What do you need?") == "Export"
    tab.type("Why does it matter to you?", "For Excel.")
    tab.click("Save")
    expect tab.texts(css("h1, article .written")) == ["Export", "For Excel."]
  })
}

test "a saved title that has nothing else can still be opened and commented on" {
  play_after_upgrade("Eve", [each("\u{202e}", " \u{2067} ")], _ => {
    bo = joined("bo")
    expect titles(bo, search: "untitled").is_empty()  // That word isn't its author's.
    expect bo.send(Server.similar.to_title("Untitled")).is_empty()
    tab = bo.open_tab("/")
    tab.click("Untitled")
    tab.type("Your comment", "What's this?")
    tab.click("Comment")
    expect tab.texts(css("h1, .discussion .written")) == ["Untitled", "What's this?"]
  })
}
