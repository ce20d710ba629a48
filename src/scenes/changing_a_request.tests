import calls { Edit }
import tasks
import test_tabs { css }
import server/scenarios { Call, TestClient }
import ../../share/wording { Wording }
import ../account { joined, signed_in }
import ../decisions { mark }
import ../main { play }
import ../requests { posted, seen_by }
import ../votes { vote_for }

with scenarios, test_tabs

fn reword(author: TestClient, id: Str) {
  was = author.send(Server.requests.one(id)).wording
  _ = author.send(Server.requests.reword(id, Edit.of(was, Wording {
    title: "Light mode",
    details: "",
  })))
}

fn delete(user: TestClient, id: Str) { user.send(Server.requests.delete(seen_by(user, id))) }

// Checks that the page has no buttons for it, and that the server refuses it too.
fn expect_no_changing(user: TestClient, id: Str, reason: Str) {
  expect user.open_tab("/requests/{id}").count(css(".byline a, .byline button")) == 0
  expect reword(user, id) fails e and e.message.starts_with(reason)
  expect delete(user, id) fails e and e.message.starts_with(reason)
}

test "an author mends a typo, and later deletes the request" {
  play(() => {
    ann = joined("ann")
    tab = ann.open_tab("/requests/{posted(ann, "Drak mode")}")
    tab.click("Edit")
    tab.type("What do you need?", "Dark mode")
    tab.click("Save")
    expect tab.texts(css("h1")) == ["Dark mode"]

    tab.click("Delete")
    tab.click("Delete it")
    expect tab.address() == "/" and tab.has_text(css(".empty"), "There are no open requests.")
  })
}

test "nobody else can change an open request" {
  play(() => {
    id = posted(joined("ann"), "Dark mode")
    for other in [joined("bo"), signed_in("admin")] {
      expect_no_changing(other, id, "Only its author")
    }
  })
}

test "a request is fixed once someone else has voted for it, or it's decided" {
  play(() => {
    ann = joined("ann")
    (backed, planned) = (posted(ann, "Dark mode"), posted(ann, "CSV export"))
    vote_for(joined("bo"), backed)
    mark(signed_in("admin"), planned, :planned)
    expect_no_changing(ann, backed, "Someone else has voted")
    expect_no_changing(ann, planned, "This request has been planned")
  })
}

test "a vote isn't counted for wording that the voter never saw" {
  play(() => {
    (ann, bo) = (joined("ann"), joined("bo"))
    id = posted(ann, "Dark mode")
    as_it_was = seen_by(bo, id)
    reword(ann, id)
    expect bo.send(Server.votes.back(as_it_was)) fails e and e.code == "changed_elsewhere"
  })
}

test "a manager clears away a declined request, and only its own votes go with it" {
  play(() => {
    (ann, bo, admin) = (joined("ann"), joined("bo"), signed_in("admin"))
    (spam, wanted) = (posted(ann, "Cheap watches"), posted(ann, "Dark mode"))
    for id in [spam, wanted] { vote_for(bo, id) }
    mark(admin, spam, :declined)
    delete(admin, spam)
    expect bo.send(Server.votes.mine()).map(it => copy it.title) == ["Dark mode"]
  })
}

test "when a vote races with its author's change to a request, just one of them goes through" {
  play(() => {
    (ann, bo) = (joined("ann"), joined("bo"))
    id = posted(ann, "Dark mode")
    (seen, was) = (seen_by(bo, id), bo.send(Server.requests.one(id)).wording)
    change = each(
      ann.new_call(Server.requests.delete(seen)),
      ann.new_call(Server.requests.reword(id, Edit.of(was, Wording {
        ..was,
        title: "Light mode",
      }))),
    )

    var racers: List<Call> = [change]
    place = each(0, 1)
    racers.insert(place, bo.new_call(Server.votes.back(seen)))
    replies = simulate(only: [], () => tasks.map_index(2, i => racers[i].send()))
    expect replies.map(reply => reply.status() / 100).sorted() == [2, 4]
    backed = bo.send(Server.votes.mine()).map(it => copy it.title)
    expect if replies[place].status() == 200 { backed == ["Dark mode"] } else { backed.is_empty() }
  })
}
