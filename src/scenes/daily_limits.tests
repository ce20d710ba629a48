import calls { Edit }
import tasks
import test_tabs { css }
import time
import server/scenarios { day, kill, start, wait }
import ../../share/wording { Wording }
import ../account { joined, signed_in }
import ../board
import ../comments { comment_on, subject_seen_by }
import ../main { play }
import ../people { invited }
import ../requests { posted, seen_by }
import ../votes { vote_for }

with scenarios

const too_many_requests = "You can post up to 20 requests a day. Try again after midnight UTC."
const too_many_comments = "You can post up to 100 comments a day. Try again after midnight UTC."

fn until_midnight() -> Duration { time.date(Clock.now()).start_of_day() + day - Clock.now() }

test "a customer's twenty-first request waits for midnight UTC, and nothing else does"
    with test_tabs {
  play(() => {
    (ann, bo) = (joined("ann"), joined("bo"))
    ids = List.filled_by(19, i => posted(ann, "Request {i}"))
    expect posted(ann, "\u{200b}") fails e and e.field == "title"

    first_tab = ann.open_tab("/new")
    first_tab.type("What do you need?", "The twentieth")
    first_tab.set_network(:lost_reply(1))
    first_tab.click("Post request")
    wait(45s)
    expect first_tab.texts(css("h1")) == ["The twentieth"]
    expect ann.send(Server.board.counts())[0] == (:open, 20)
    first_tab.close()

    ann.send(Server.requests.delete(seen_by(ann, ids[0])))
    kill()
    start([])
    wait(until_midnight() - 10m)
    tab = ann.open_tab("/new")
    tab.type("What do you need?", "One more")
    tab.type("Why does it matter to you?", "My eyes hurt.")
    tab.click("Post request")
    expect tab.is_visible(too_many_requests)
    expect tab.value("What do you need?") == "One more"
    expect tab.value("Why does it matter to you?") == "My eyes hurt."

    comment_on(ann, ids[1], "Any news?")
    vote_for(ann, posted(bo, "Dark mode"))
    ann.send(Server.votes.renew(ids[1]))
    ann.send(Server.votes.let_go(ids[1]))
    was = ann.send(Server.requests.one(ids[1])).wording
    _ = ann.send(Server.requests.reword(ids[1], Edit.of(was, Wording { ..was, title: "Fax" })))

    wait(20m)
    tab.click("Post request")
    expect tab.texts(css("h1")) == ["One more"]
  })
}

test "when two comments race for a customer's last of the day, just one is saved" {
  set_time_limit(2m)
  play(() => {
    ann = joined("ann")
    ids = ["Dark mode", "CSV export"].map(title => posted(ann, title))
    additions = ids.map(id => Server.comments.add(subject_seen_by(ann, id), "Any news?"))
    for i in 0..99 {
      ann.send(additions[if i < 60 { 0 } else { 1 }])
    }

    racers = additions.map(call => ann.new_call(call))
    replies = simulate(only: [], () => tasks.map_index(2, i => racers[i].send()))
    expect replies.count(reply => reply.status() == 200) == 1
    expect replies.count(reply => reply.contains(too_many_comments)) == 1
  })
}

test "a comment that's sent twice counts once, and the one past the limit stays in its field"
    with test_tabs {
  play(() => {
    ann = joined("ann")
    id = posted(ann, "Dark mode")
    same_call = ann.with_header("idempotency-key", "first-comment")
    for _ in 0..2 { comment_on(same_call, id, "Any news?") }
    for _ in 0..99 { comment_on(ann, id, "Any news?") }

    tab = ann.open_tab("/requests/{id}")
    tab.type("Your comment", "One more")
    tab.click("Comment")
    expect tab.is_visible(too_many_comments) and tab.value("Your comment") == "One more"
    expect ann.send(Server.comments.list(id, 1)).page_count == 2
    _ = posted(ann, "CSV export")
  })
}

test "a product manager has no daily limit" {
  play(() => {
    manager = if each(true, false) { invited("pat", :manager).0 } else { signed_in("admin") }
    ids = List.filled_by(21, i => posted(manager, "Request {i}"))
    for _ in 0..101 { comment_on(manager, ids[0], "Soon.") }
    expect manager.send(Server.board.counts())[0] == (:open, 21)
    expect manager.send(Server.comments.list(ids[0], 3)).comments.size == 1
  })
}
