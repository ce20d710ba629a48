import test_tabs { css }
import server/scenarios { day, wait }
import ../helpers/accounts { joined, signed_in }
import ../helpers/actions { mark, vote_for }
import ../helpers/sample_board { sample_board }
import ../main { play }
import ../votes

with scenarios, test_tabs

test "the board points to the fading votes, which are listed weakest first" {
  play(() => {
    board = sample_board()
    board.ann.send(Server.votes.renew(board.fax))
    wait(day * 31)
    vote_for(board.ann, board.dark)

    tab = board.ann.open_tab("/")
    expect tab.has_text(css(".nudge"), "2 of your votes are fading.")
    expect tab.texts(css("nav .badge")) == ["2"]
    tab.click("Review your votes")
    expect tab.texts(css(".stage-fading a")) == ["CSV export", "Fax support"]
    expect tab.texts(css(".stage-fresh a")) == ["Dark mode"]
    expect tab.texts(css("main small")) == [
      "Worth 2 points, and drops to 1 on Nov 6.",
      "Worth 5 points, and drops to 4 on Nov 11.",
      "Worth 6 points, and drops to 5 on Nov 12.",
    ]
  })
}

test "a customer renews one vote and lets go of another" {
  play(() => {
    tab = sample_board().ann.open_tab("/votes")
    expect tab.texts(css(".stage-faded small")) == ["Last renewed on Mar 1, 2027."]
    tab.click("Renew: Fax support")
    tab.click("Let go: CSV export")
    expect tab.texts(css("main h2")) == ["At full strength", "Let go"]
    expect tab.texts(css("main a")) == ["Fax support", "CSV export"]

    tab.click("Board")
    expect tab.texts(css(".strength strong")) == ["12 points", "9 points", "3 points", "0 points"]
    expect tab.count(css(".nudge")) == 0 and tab.count(css("nav .badge")) == 0
  })
}

test "a vote for a decided request asks nothing of its owner" {
  play(() => {
    (board, admin) = (sample_board(), signed_in("admin"))
    mark(admin, board.csv, :planned)
    mark(admin, board.fax, :declined)
    wait(day * 60)
    tab = board.bo.open_tab("/votes")
    expect tab.texts(css(".stage-decided .badge")) == ["Declined", "Planned"]
    expect tab.texts(css("main small"))
      == ["Worth 1 point, and drops to 0 on Dec 6.", "Frozen at 3 points."]
    expect tab.count(css("main button")) == 0 and tab.count(css("nav .badge")) == 0
  })
}

test "someone with no votes is sent to the board" {
  play(() => {
    expect joined("ann").open_tab("/votes").is_visible("Find something on the board")
  })
}
