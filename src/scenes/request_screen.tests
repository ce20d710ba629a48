import test_tabs { css }
import server/scenarios { becomes_true, day, wait }
import ../decisions
import ../helpers/accounts { invited, joined, signed_in }
import ../helpers/actions { mark, posted }
import ../helpers/sample_board { sample_board }
import ../main { play }
import ../requests
import ../votes

with scenarios, test_tabs

test "a customer posts a request once, whatever the network does, and is taken to it" {
  play(() => {
    tab = joined("ann").open_tab("/")
    tab.click("New request")
    tab.type("What do you need?", "Dark mode")
    tab.type("Why does it matter to you?", "My eyes hurt.")
    tab.set_network(each(:ok, :lost_request(1), :lost_reply(1)))
    tab.click("Post request")
    wait(45s)
    expect tab.texts(css("h1")) == ["Dark mode"] and tab.is_visible("My eyes hurt.")
    expect tab.is_visible("Posted by ann on Mar 1, 2027, 9:00 AM") and tab.is_visible("6 points")
    expect not tab.is_visible("Mark as planned")
    tab.click("Open requests")
    expect tab.texts(css(".summary a")) == ["Dark mode"]
  })
}

test "a request's figures follow the reader's vote" {
  play(() => {
    board = sample_board()
    tab = board.ann.open_tab("/requests/{board.fax}")
    expect tab.is_visible("3 points") and tab.is_visible("Backed by 1 person today.")
    tab.click("Renew: Fax support")
    tab.click("Renew: Fax support")
    expect tab.is_visible("9 points") and tab.is_visible("Backed by 2 people today.")
    tab.click("Let go: Fax support")
    expect tab.is_visible("3 points") and tab.is_visible("4 ever voted")
    expect tab.is_visible("Back this: Fax support")
  })
}

test "a manager plans a request, and a customer sees the note and the frozen score" {
  play(() => {
    board = sample_board()
    pat = invited("pat", :manager).0.open_tab("/requests/{board.csv}")
    expect pat.texts(css(".decisions button")) == ["Mark as planned", "Decline"]
    pat.click("Mark as planned")
    pat.type("Note to customers (optional)", "Coming this winter.")
    pat.click("Save decision")
    expect pat.texts(css(".decisions button"))
      == ["Reopen", "Mark as shipped", "Decline", "Rewrite the note"]
    pat.click("Rewrite the note")
    expect pat.value("Note to customers (optional)") == "Coming this winter."
    pat.close()

    wait(day * 60)
    ann = board.ann.open_tab("/requests/{board.csv}")
    expect ann.is_visible("Planned by pat on Sep 12, 2027")
      and ann.is_visible("Coming this winter.")
    expect ann.is_visible("6 points")
    expect ann.is_visible("Frozen on Sep 12, 2027, when 2 people backed it.")
    expect ann.count(css("aside button")) == 0
  })
}

test "rewriting a note doesn't change who planned a request, or when" {
  play(() => {
    ann = joined("ann")
    id = posted(ann, "Dark mode")
    mark(invited("pat", :manager).0, id, :planned, "Sooon.")
    wait(day * 60)
    mark(signed_in("admin"), id, :planned, "Soon.")
    tab = ann.open_tab("/requests/{id}")
    expect tab.texts(css(".decision strong")) == ["Planned by pat on Mar 1, 2027"]
    expect tab.is_visible("Soon.") and tab.is_visible("Note rewritten by Admin on Apr 30, 2027")

    mark(signed_in("admin"), id, :shipped)
    tab.reload()
    expect tab.texts(css(".decision > *")) == ["Shipped by Admin on Apr 30, 2027"]
  })
}

test "a note can have 1,000 characters, and a longer one stays in its field" {
  play(() => {
    (field, longest) = ("Note to customers (optional)", "é".repeat(1_000))
    (id, (pat, _)) = (posted(joined("ann"), "Dark mode"), invited("pat", :manager))
    tab = pat.open_tab("/requests/{id}")
    tab.click("Mark as planned")
    tab.type(field, "{longest}é")
    tab.click("Save decision")
    expect tab.is_visible("Keep the note to 1,000 characters.") and tab.value(field) == "{longest}é"
    expect pat.send(Server.requests.one(id)).status == :open

    tab.type(field, longest)
    tab.click("Save decision")
    expect tab.texts(css(".byline .badge, .decision .written")) == ["Planned", longest]
  })
}

test "a click beside the dialog doesn't lose a manager's note" {
  play(() => {
    tab = signed_in("admin").open_tab("/requests/{posted(joined("ann"), "Dark mode")}")
    tab.click("Decline")
    tab.type("Note to customers (optional)", "Not this year.")
    tab.point_at(css("dialog"), -20.0, -20.0)
    tab.pointer_down()
    tab.pointer_up()
    expect tab.value("Note to customers (optional)") == "Not this year."
    tab.press("escape")
    expect tab.count(css("dialog")) == 0
  })
}

test "a manager is stopped if another decides while they're writing their note" {
  play(() => {
    (id, admin) = (posted(joined("ann"), "Dark mode"), signed_in("admin"))
    pat = invited("pat", :manager).0.open_tab("/requests/{id}")
    pat.click("Decline")
    pat.type("Note to customers (optional)", "Not this year.")
    mark(admin, id, :planned)
    expect becomes_true(5s, () => pat.texts(css(".byline .badge")) == ["Planned"])
    wait(1s)
    pat.click("Save decision")
    expect pat.has_text(css("dialog"), "has changed since")
    expect admin.send(Server.requests.one(id)).status == :planned
  })
}

test "a link to a missing request says so" {
  play(() => {
    tab = joined("ann").open_tab("/requests/nothing")
    expect tab.is_visible("That request isn't on the board. It may have been deleted.")
  })
}

test "a manager sees who voted, and a customer doesn't" {
  play(() => {
    (board, admin) = (sample_board(), signed_in("admin"))
    board.bo.send(Server.votes.renew(board.csv))
    mark(admin, board.csv, :planned)
    wait(day * 60)
    tab = admin.open_tab("/requests/{board.csv}")
    expect tab.texts(css("tbody tr > :nth-child(1)")) == ["bo", "ann", "cy"]
    expect tab.texts(css("tbody tr > :nth-child(2)")) == ["Sep 12, 2027", "Jun 9, 2027", "Let go"]
    expect tab.count(css("tbody .lit")) == 6 + 3

    expect not board.ann.open_tab("/requests/{board.csv}").is_visible("Who voted")
    expect board.ann.send(Server.decisions.voters(board.csv)) fails e and e.kind is :forbidden
  })
}
