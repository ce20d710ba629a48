import test_tabs { BrowserTab, css }
import server/scenarios { day, move_clock, wait }
import ../helpers/accounts { joined, signed_in }
import ../helpers/actions { mark, posted, vote_for }
import ../helpers/readings { figures }
import ../helpers/sample_board { sample_board }
import ../main { play }
import ../requests
import ../votes

with scenarios, test_tabs

fn tip_for(tab: BrowserTab, day_number: Int) -> Text? {
  tab.attribute(css(".trend rect[x='{day_number}']"), "data-tip")
}

fn outline(tab: BrowserTab, series: Str) -> Text? {
  tab.attribute(css(".trend path.{series}"), "d")
}

// Three people voted on the first day, and one let go on day 90. V is measured down from 18 points.
test "the chart draws a request's past, and what follows if nobody renews" {
  play(() => {
    board = sample_board()
    tab = board.ann.open_tab("/requests/{board.csv}")
    expect outline(tab, "present") == "M0 18 H0 V0 H30 V3 H60 V6 H90 V12 H96 V18 Z"
    expect outline(tab, "forecast") == "M96 18 H96 V12 H120 V14 H150 V16 H180 V18 H181 V18 Z"
    expect outline(tab, "ever") == "M0 18 H0 V0 H181 V18 Z"
    expect tab.texts(css(".plot span")) == ["18", "0", "Jun 9, 2027", "Dec 6, 2027"]
    expect tab.attribute(css(".trend line.today"), "x1") == "96"
    expect tip_for(tab, 120) == "Oct 7, 2027: 4 points, if nobody renews"
  })
}

test "a renewal or a new voter raises the chart from that day, and leaves its past alone" {
  play(() => {
    board = sample_board()
    tab = joined("ed").open_tab("/requests/{board.fax}")
    tab.click("Back this: Fax support")

    // At 195 days old, it has a sample for every second day.
    expect tip_for(tab, 98) == "Jun 7, 2027: 12 points, and 4 had voted"
    expect tip_for(tab, 100) == "Jun 9, 2027: 15 points, and 4 had voted"
    expect tip_for(tab, 194) == "Sep 11, 2027: 3 points, and 4 had voted"
    expect tip_for(tab, 195) == "Sep 12, 2027: 9 points, and 5 had voted"
  })
}

test "a planned request's chart ends on the day that it froze" {
  play(() => {
    board = sample_board()
    mark(signed_in("admin"), board.csv, :planned)
    wait(day * 60)
    tab = board.ann.open_tab("/requests/{board.csv}")
    expect tab.texts(css(".dates span")) == ["Jun 9, 2027", "Sep 12, 2027"]
    expect not tab.is_visible("If nobody renews")
  })
}

test "a request that's years old has no more samples than a young one" {
  play(() => {
    id = posted(joined("ann"), "Dark mode")
    wait(day * 1_800)
    past = signed_in("ann").send(Server.requests.trend(id)).past
    expect past.size == 181
    expect past[..4].map(it => it.support.strength) == [6, 6, 6, 5]
  })
}

test "a vote that's let go after the clock is set back doesn't stay in the chart" {
  play(() => {
    ann = joined("ann")
    id = posted(ann, "Dark mode")
    wait(day * 2)
    ann.send(Server.votes.renew(id))
    move_clock(-day)
    expect figures(ann, id) == (6, 1)

    ann.send(Server.votes.let_go(id))
    wait(day * 4)
    past = ann.send(Server.requests.trend(id)).past
    expect past.map(it => it.support.strength) == [6, 0, 0, 0, 0, 0]
  })
}

test "backing a request again doesn't bring back the days that the vote was let go" {
  play(() => {
    ann = joined("ann")
    id = posted(ann, "Dark mode")
    wait(day * 2)
    ann.send(Server.votes.renew(id))
    move_clock(-day)
    ann.send(Server.votes.let_go(id))
    wait(day * 5)
    vote_for(ann, id)
    past = ann.send(Server.requests.trend(id)).past
    expect past.map(it => it.support.strength) == [6, 0, 0, 0, 0, 0, 6]
  })
}

test "a day's figures can be read with the keyboard" {
  play(() => {
    board = sample_board()
    tab = board.ann.open_tab("/requests/{board.csv}")
    tab.press_in("Day on the chart", "right")
    expect tab.is_visible("Sep 13, 2027: 6 points, if nobody renews")
  })
}
