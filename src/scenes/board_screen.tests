import test_tabs { css }
import server/scenarios { day, wait }
import ../account { joined, signed_in }
import ../decisions { mark }
import ../main { play }
import ../requests { posted }
import ./sample_board { sample_board }

with scenarios, test_tabs

test "the board ranks by present strength, and says where a headcount would differ" {
  play(() => {
    tab = sample_board().ann.open_tab("/")
    expect tab.texts(css(".summary a")) == ["Dark mode", "CSV export", "Fax support", "Emoji"]
    expect tab.texts(css(".rank")) == ["1", "2", "3", "4"]
    expect tab.texts(css(".strength strong")) == ["12 points", "6 points", "3 points", "0 points"]
    expect tab.texts(css(".strength span")) == [2, 3, 4, 1].map(count => "{count} ever voted")
    expect tab.texts(css(".shift")) == ["Up from #3 by headcount", "Down from #1 by headcount"]
  })
}

test "the bars share one scale, on which four voters at six points fill the width" {
  play(() => {
    tab = sample_board().ann.open_tab("/")
    for (row, present, ever) in [
      (1, "50", "50"), (2, "25", "75"), (3, "12.5", "100"), (4, "0", "25"),
    ] {
      bars = ".ranking > li:nth-child({row})"
      expect tab.attribute(css("{bars} .present"), "style") == "width: {present}%;"
      expect tab.attribute(css("{bars} .ever"), "style") == "width: {ever}%;"
    }
  })
}

test "a request keeps its rank in another order, and in a search" {
  play(() => {
    tab = sample_board().ann.open_tab("/")
    tab.type("Order", "most_voters")
    expect tab.texts(css(".rank")) == ["3", "2", "1", "4"]
    tab.type("Order", "newest")
    expect tab.texts(css(".rank")) == ["4", "1", "2", "3"]
    tab.type("Search requests", "clinic")
    expect tab.texts(css(".rank")) == ["3"]
    tab.type("Search requests", "telex")
    expect tab.has_text(css(".empty"), "Nothing here matches that.")
  })
}

test "a planned request moves to its own tab, where its score stands still" {
  play(() => {
    board = sample_board()
    mark(signed_in("admin"), board.csv, :planned)
    wait(day * 60)
    tab = board.ann.open_tab("/")
    expect tab.texts(css("[role=tab]")) == ["Open 3", "Planned 1", "Shipped 0", "Declined 0"]
    expect tab.texts(css(".strength strong")) == ["8 points", "1 point", "0 points"]
    tab.click("Planned 1")
    expect tab.texts(css(".strength strong")) == ["6 points"] and tab.is_visible("Frozen strength")
  })
}

test "an empty board says so, and a long one has pages" {
  play(() => {
    ann = joined("ann")
    tab = ann.open_tab("/")
    expect tab.has_text(css(".empty"), "There are no open requests.")
    for number in 1..=22 { _ = posted(ann, "Request {number}") }
    tab.reload()
    tab.click("Next page")
    expect tab.texts(css(".rank")) == ["21", "22"]
    tab.type("Search requests", "request")
    expect tab.count(css(".rank")) == 20
  })
}
