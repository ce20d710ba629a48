import random
import test_tabs { css }
import time
import server/scenarios { TestClient, day, kill, move_clock, start, wait }
import ../../share/wording { Wording }
import ../board
import ../comments
import ../helpers/accounts { invited, joined, signed_in }
import ../helpers/actions {
  comment_on, delete_request, mark, posted, reword, subject_seen_by, vote_for,
}
import ../helpers/races { race }
import ../main { play }
import ../people
import ../requests
import ../votes

with scenarios

const too_many_requests = "You can post up to 20 requests a day. Try again after midnight UTC."
const too_many_comments = "You can post up to 100 comments a day. Try again after midnight UTC."

fn until_midnight() -> Duration { time.date(Clock.now()).start_of_day() + day - Clock.now() }

test "a customer's twenty-first request waits for midnight UTC, and nothing else does"
    with test_tabs {
  play(() => {
    (ann, bo) = (joined("ann"), joined("bo"))
    ids = List.filled_by(19, i => posted(ann, "Request {i}"))
    expect posted(ann, "\u{200b}") fails e and e.field == "title"

    first_tab = ann.open_tab("/new")
    first_tab.type("What do you need?", "The twentieth")
    first_tab.set_network(:lost_reply(1))
    first_tab.click("Post request")
    wait(45s)
    expect first_tab.texts(css("h1")) == ["The twentieth"]
    expect ann.send(Server.board.counts())[0] == (:open, 20)
    first_tab.close()

    delete_request(ann, ids[0])
    kill()
    start([])
    wait(until_midnight() - 10m)
    tab = ann.open_tab("/new")
    tab.type("What do you need?", "One more")
    tab.type("Why does it matter to you?", "My eyes hurt.")
    tab.click("Post request")
    expect tab.is_visible(too_many_requests)
    expect tab.value("What do you need?") == "One more"
    expect tab.value("Why does it matter to you?") == "My eyes hurt."

    comment_on(ann, ids[1], "Any news?")
    vote_for(ann, posted(bo, "Dark mode"))
    ann.send(Server.votes.renew(ids[1]))
    ann.send(Server.votes.let_go(ids[1]))
    reword(ann, ids[1], "Fax")

    wait(20m)
    tab.click("Post request")
    expect tab.texts(css("h1")) == ["One more"]
  })
}

test "when two comments race for a customer's last of the day, just one is saved" {
  set_time_limit(2m)
  play(() => {
    ann = joined("ann")
    ids = ["Dark mode", "CSV export"].map(title => posted(ann, title))
    additions = ids.map(id => Server.comments.add(subject_seen_by(ann, id), "Any news?"))
    for i in 0..99 {
      ann.send(additions[if i < 60 { 0 } else { 1 }])
    }

    replies = race(additions.map(call => ann.new_call(call)))
    expect replies.count(reply => reply.status() == 200) == 1
    expect replies.count(reply => reply.contains(too_many_comments)) == 1
  })
}

test "a comment that's sent twice counts once, and the one past the limit stays in its field"
    with test_tabs {
  play(() => {
    ann = joined("ann")
    id = posted(ann, "Dark mode")
    same_call = ann.with_header("idempotency-key", "first-comment")
    for _ in 0..2 { comment_on(same_call, id, "Any news?") }
    for _ in 0..99 { comment_on(ann, id, "Any news?") }

    tab = ann.open_tab("/requests/{id}")
    tab.type("Your comment", "One more")
    tab.click("Comment")
    expect tab.is_visible(too_many_comments) and tab.value("Your comment") == "One more"
    expect ann.send(Server.comments.list(id, 1)).page_count == 2
    _ = posted(ann, "CSV export")
  })
}

test "a product manager has no daily limit" {
  play(() => {
    manager = if each(true, false) { invited("pat", :manager).0 } else { signed_in("admin") }
    ids = List.filled_by(21, i => posted(manager, "Request {i}"))
    for _ in 0..101 { comment_on(manager, ids[0], "Soon.") }
    expect manager.send(Server.board.counts())[0] == (:open, 21)
    expect manager.send(Server.comments.list(ids[0], 3)).comments.size == 1
  })
}

test "a customer may post just while they're under the limit for that kind of post on that date" {
  set_time_limit(3m)
  seed = each(0..6)
  play(() => {
    (admin, people) = (signed_in("admin"), [invited("ann"), invited("bo")])
    subject = subject_seen_by(admin, posted(admin, "Dark mode"))
    var rng = random.new(seed), is_manager = [false, false]
    var accepted = List<(Int, time.Date, Bool)>()  // who, when, and whether it was a request
    wait(30m)                                      // Every step then stays well clear of midnight.
    for _ in 0..40 {
      who = rng.below(2)
      ((client, id), today) = (people[who], time.date(Clock.now()))
      match rng.below(12) {
        0..=5 => {
          is_request = rng.below(2) == 0
          limit = if is_request { 20 } else { 100 }
          for _ in 0..=rng.below(limit) {
            reply = if is_request {
              client.post_call(Server.requests.post(Wording { title: "Export", details: "" }))
            } else {
              client.post_call(Server.comments.add(subject, "Me too."))
            }

            so_far = accepted.count(it => it == (who, today, is_request))
            if so_far >= limit and not is_manager[who] {
              expect reply.contains(if is_request { too_many_requests } else { too_many_comments })
              break
            }

            expect reply.status() == 200
            accepted.push((who, today, is_request))
          }
        }
        6 => delete_newest_posts(client, admin, subject.value.request_id)
        7 => {
          is_manager[who] = not is_manager[who] and rng.below(2) == 0
          admin.send(Server.people.set_role(id, if is_manager[who] { :manager } else { :customer }))
        }
        8..=9 => wait(1h * (1 + rng.below(16)))
        10 => move_clock(-1h * (1 + rng.below(24)))
        else => {
          kill()
          start([])
        }
      }
    }
  })
}

// The customer deletes the newest request and comment if they may, and otherwise the manager does.
fn delete_newest_posts(customer: TestClient, manager: TestClient, discussed_id: Str) {
  if customer.send(Server.comments.list(discussed_id, 999)).comments.last() is some(comment) {
    deleter = if comment.may_delete { customer } else { manager }
    deleter.send(Server.comments.delete(discussed_id, comment.id))
  }

  id = copy customer.send(Server.board.list(:open, :newest, "", 1)).listings[0].version.id
  if id == discussed_id { return }
  may_delete = customer.send(Server.requests.one(id)).may_delete
  if not may_delete { mark(manager, id, :declined) }
  delete_request(if may_delete { customer } else { manager }, id)
}
