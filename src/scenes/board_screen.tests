import test_tabs { css }
import server/scenarios { becomes_true, day, wait }
import ../helpers/accounts { joined, signed_in }
import ../helpers/actions { mark, posted }
import ../helpers/readings { figures }
import ../helpers/sample_board { sample_board }
import ../main { play }
import ../requests

with scenarios, test_tabs

test "the board ranks by present strength, and says where a headcount would differ" {
  play(() => {
    tab = sample_board().ann.open_tab("/")
    expect tab.texts(css(".summary a")) == ["Dark mode", "CSV export", "Fax support", "Emoji"]
    expect tab.texts(css(".rank")) == ["1", "2", "3", "4"]
    expect tab.texts(css(".strength strong")) == ["12 points", "6 points", "3 points", "0 points"]
    expect tab.texts(css(".strength span")) == [2, 3, 4, 1].map(count => "{count} ever voted")
    expect tab.texts(css(".shift")) == ["Up from #3 by headcount", "Down from #1 by headcount"]
  })
}

test "the bars share one scale, on which four voters at six points fill the width" {
  play(() => {
    tab = sample_board().ann.open_tab("/")
    for (row, present, ever) in [
      (1, "50", "50"), (2, "25", "75"), (3, "12.5", "100"), (4, "0", "25"),
    ] {
      bars = ".ranking > li:nth-child({row})"
      expect tab.attribute(css("{bars} .present"), "style") == "width: {present}%;"
      expect tab.attribute(css("{bars} .ever"), "style") == "width: {ever}%;"
    }

    tab.type("Search requests", "dark")
    expect tab.attribute(css(".ranking .ever"), "style") == "width: 50%;"
  })
}

test "a request keeps its rank in another order, and in a search" {
  play(() => {
    tab = sample_board().ann.open_tab("/")
    tab.type("Order", "most_voters")
    expect tab.texts(css(".rank")) == ["3", "2", "1", "4"]
    tab.type("Order", "newest")
    expect tab.texts(css(".rank")) == ["4", "1", "2", "3"]
    tab.type("Search requests", "clinic")
    expect tab.texts(css(".rank")) == ["3"]
    tab.type("Search requests", "telex")
    expect tab.has_text(css(".empty"), "Nothing here matches that.")
  })
}

test "a search that's too long leaves the board working" {
  play(() => {
    (ann, long) = (joined("ann"), "x".repeat(201))
    _ = posted(ann, "Dark mode")
    tab = ann.open_tab("/?search={long}")
    expect tab.is_visible("Dark mode")
    tab.type("Search requests", long)
    expect tab.value("Search requests") == "x".repeat(200)
    expect tab.has_text(css(".empty"), "Nothing here matches that.")
  })
}

test "a planned request moves to its own tab, where its score stands still" {
  play(() => {
    board = sample_board()
    mark(signed_in("admin"), board.csv, :planned)
    wait(day * 60)
    tab = board.ann.open_tab("/")
    expect tab.texts(css("[role=tab]")) == ["Open 3", "Planned 1", "Shipped 0", "Declined 0"]
    expect tab.texts(css(".strength strong")) == ["8 points", "1 point", "0 points"]
    tab.click("Planned 1")
    expect tab.texts(css(".strength strong")) == ["6 points"] and tab.is_visible("Frozen strength")
    expect tab.count(css(".ranking .lit")) == 3 and tab.count(css(".ranking button")) == 0
  })
}

test "an empty board says so, and a long one has pages" {
  play(() => {
    ann = joined("ann")
    tab = ann.open_tab("/")
    expect tab.has_text(css(".empty"), "There are no open requests.")
    admin = signed_in("admin")
    for number in 1..=22 { _ = posted(admin, "Request {number}") }
    tab.reload()
    tab.click("Next page")
    expect tab.texts(css(".rank")) == ["21", "22"]
    tab.type("Search requests", "request")
    expect tab.count(css(".rank")) == 20
  })
}

test "backing and renewing reorder the board, on other people's screens too" {
  play(() => {
    board = sample_board()
    (ann, cy) = (board.ann.open_tab("/"), board.cy.open_tab("/"))
    expect ann.count(css(".ranking .lit")) == 3
    ann.click("Renew: Fax support")
    expect ann.texts(css(".summary a")) == ["Dark mode", "Fax support", "CSV export", "Emoji"]
    expect ann.count(css(".ranking .lit")) == 9 and not ann.is_visible("Renew: Fax support")

    ann.click("Back this: Dark mode")
    scores: List<Text> = ["18 points", "9 points", "6 points", "0 points"]
    expect becomes_true(5s, () => cy.texts(css(".strength strong")) == scores)
  })
}

test "someone who backs a request again is still counted once" {
  play(() => {
    tab = sample_board().cy.open_tab("/?search=csv")
    tab.set_network(each(:ok, :lost_reply(1), :repeat(5s)))
    tab.click("Back this: CSV export")
    wait(45s)
    expect tab.is_visible("12 points") and tab.is_visible("3 ever voted")
  })
}

test "a renewal that arrives just after a plan is refused, with the reason" {
  play(() => {
    (board, admin) = (sample_board(), signed_in("admin"))
    tab = board.ann.open_tab("/")
    tab.set_network(:late_request(5s))
    tab.click("Renew: CSV export")
    mark(admin, board.csv, :planned)
    expect becomes_true(
      10s,
      () => tab.is_visible("This request has been planned, so voting is closed."),
    )

    // That answered the page's second try. The first is still on its way, and mustn't count either.
    wait(10s)
    expect figures(admin, board.csv) == (6, 3)
  })
}

test "a board that's left open shows a vote losing its point" {
  play(() => {
    ann = joined("ann")
    _ = posted(ann, "Dark mode")
    wait(day * 30 - 1m)
    tab = ann.open_tab("/")
    expect tab.is_visible("6 points")
    wait(70s)
    expect tab.is_visible("5 points") and tab.is_visible("Renew: Dark mode")
  })
}
