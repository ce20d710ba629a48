import calls { Edit }
import test_tabs { css }
import server/scenarios { Call, TestClient, becomes_true, wait }
import ../comments
import ../helpers/accounts { joined, signed_in }
import ../helpers/actions {
  comment_on, delete_request, mark, merge_into, merged_away, posted, reword, rewording, seen_by,
  subject_seen_by, vote_for,
}
import ../helpers/races { race_against }
import ../helpers/readings { figures }
import ../main { play }
import ../requests
import ../votes

with scenarios, test_tabs

// Checks that the page has no buttons for it, and that the server refuses it too.
fn expect_no_changing(user: TestClient, id: Str, reason: Str) {
  expect user.open_tab("/requests/{id}").count(css(".byline a, .byline button")) == 0
  expect reword(user, id, "Light mode") fails e and e.message.starts_with(reason)
  expect delete_request(user, id) fails e and e.message.starts_with(reason)
}

test "an author mends a typo, and later deletes the request" {
  play(() => {
    ann = joined("ann")
    tab = ann.open_tab("/requests/{posted(ann, "Drak mode")}")
    tab.click("Edit")
    tab.type("What do you need?", "Dark mode")
    tab.click("Save")
    expect tab.texts(css("h1")) == ["Dark mode"]

    tab.click("Delete")
    tab.click("Delete it")
    expect tab.address() == "/" and tab.has_text(css(".empty"), "There are no open requests.")
  })
}

test "nobody else can change an open request" {
  play(() => {
    id = posted(joined("ann"), "Dark mode")
    for other in [joined("bo"), signed_in("admin")] {
      expect_no_changing(other, id, "Only its author")
    }
  })
}

test "a request is fixed once someone else has voted for it, or it's decided" {
  play(() => {
    ann = joined("ann")
    (backed, planned) = (posted(ann, "Dark mode"), posted(ann, "CSV export"))
    vote_for(joined("bo"), backed)
    mark(signed_in("admin"), planned, :planned)
    expect_no_changing(ann, backed, "Someone else has voted")
    expect_no_changing(ann, planned, "This request has been planned")
  })
}

const commented_on = "Someone else has commented on this request, so it can't be changed."

test "a request is fixed while it has someone else's comment" {
  play(() => {
    (ann, bo, admin) = (joined("ann"), joined("bo"), signed_in("admin"))
    id = posted(ann, "Fix a typo")
    comment_on(ann, id, "It's on the first page.")
    reword(ann, id, "Fix two typos")
    comment_on(admin, id, "Yes, we will")
    expect_no_changing(ann, id, commented_on)

    admin.send(Server.comments.delete(id, admin.send(Server.comments.list(id, 1)).comments[1].id))
    reword(ann, id, "Light mode")
    comment_on(bo, id, "Me too.")
    expect_no_changing(ann, id, commented_on)
    mark(admin, id, :declined)
    delete_request(admin, id)
    expect ann.send(Server.requests.one(id)) fails e and e.kind is :not_found
  })
}

const noted = "A product manager has left a note on this request, so it can't be changed."

test "a request is fixed while it shows a manager's note that isn't blank" {
  play(() => {
    (ann, admin) = (joined("ann"), signed_in("admin"))
    id = posted(ann, "Fix a typo")
    mark(admin, id, :declined)
    mark(admin, id, :open, "We will do this next year.")
    expect_no_changing(ann, id, noted)

    mark(admin, id, :open, each("", " \n", "\u{3000}\u{200b}"))
    reword(ann, id, "Light mode")
    delete_request(ann, id)
  })
}

const merged_in = "Another request has been merged into this one, so it can't be changed."

test "a request is fixed once another is merged into it, which gives back no post" {
  play(() => {
    ann = joined("ann")
    (id, kept) = (posted(ann, "Night mode"), posted(ann, "Dark mode"))
    merge_into(signed_in("admin"), id, kept)
    expect figures(ann, kept) == (6, 1)
    expect_no_changing(ann, kept, merged_in)
    expect_no_changing(ann, id, merged_away)
    for number in 1..=18 { _ = posted(ann, "{number}") }
    expect posted(ann, "19") fails e and e.message.starts_with("You can post up to 20 requests")
  })
}

test "the reasons for refusing a change are given in order" {
  play(() => {
    (ann, bo) = (joined("ann"), joined("bo"))
    id = posted(ann, "Dark mode")
    merge_into(signed_in("admin"), posted(ann, "Night mode"), id)
    expect_no_changing(ann, id, merged_in)
    mark(signed_in("admin"), id, :open, "We will do this next year.")
    expect_no_changing(ann, id, noted)
    comment_on(bo, id, "Me too.")
    expect_no_changing(ann, id, commented_on)
    expect_no_changing(bo, id, "Only its author")
    vote_for(bo, id)
    expect_no_changing(ann, id, "Someone else has voted")
    mark(signed_in("admin"), id, :declined)
    expect_no_changing(ann, id, "This request has been declined")
  })
}

test "a comment isn't saved under wording that its writer's screen didn't show" {
  play(() => {
    ann = joined("ann")
    id = posted(ann, "Fix a typo")
    tab = joined("bo").open_tab("/requests/{id}")
    tab.set_network(:offline)
    tab.type("Your comment", "Yes, please.")
    reword(ann, id, "Make it free")
    expect tab.texts(css("h1")) == ["Fix a typo"]
    tab.click("Comment")
    tab.set_network(:ok)
    wait(10s)
    expect ann.send(Server.comments.list(id, 1)).comments.is_empty()
    expect tab.has_text(css(".discussion form"), "This request has been reworded")
    expect tab.value("Your comment") == "Yes, please." and tab.texts(css("h1")) == ["Make it free"]

    tab.set_network(:offline)
    mark(signed_in("admin"), id, :planned, "Soon.")
    expect tab.texts(css(".byline .badge")) == ["Open"]
    tab.click("Comment")
    tab.set_network(:ok)
    wait(10s)
    expect tab.texts(css(".discussion .written")) == ["Yes, please."]
  })
}

test "a comment is saved from a screen that has followed a rewording and a decision" {
  play(() => {
    ann = joined("ann")
    id = posted(ann, "Fix a typo")
    tab = joined("bo").open_tab("/requests/{id}")
    tab.type("Your comment", "Yes, please.")
    reword(ann, id, "Fix two typos")
    mark(signed_in("admin"), id, :planned, "Soon.")
    expect becomes_true(5s, () => tab.is_visible("Fix two typos") and tab.is_visible("Soon."))
    wait(1s)
    tab.click("Comment")
    expect tab.texts(css(".discussion .written")) == ["Yes, please."]
  })
}

test "a vote isn't counted for wording that the voter never saw" {
  play(() => {
    (ann, bo) = (joined("ann"), joined("bo"))
    id = posted(ann, "Dark mode")
    as_it_was = seen_by(bo, id)
    reword(ann, id, "Light mode")
    expect bo.send(Server.votes.back(as_it_was)) fails e and e.code == "changed_elsewhere"
  })
}

test "a manager clears away a declined request, and only its own votes go with it" {
  play(() => {
    (ann, bo, admin) = (joined("ann"), joined("bo"), signed_in("admin"))
    (spam, wanted) = (posted(ann, "Cheap watches"), posted(ann, "Dark mode"))
    for id in [spam, wanted] { vote_for(bo, id) }
    mark(admin, spam, :declined)
    delete_request(admin, spam)
    expect bo.send(Server.votes.mine()).map(it => copy it.title) == ["Dark mode"]
  })
}

// Sends the rival's call just as the author deletes or rewords their request. Checks that just one
// of the two goes through, and returns whether it's the rival's.
fn beats_a_change(author: TestClient, id: Str, rival: Call) -> Bool {
  change = each(
    author.new_call(Server.requests.delete(seen_by(author, id))),
    author.new_call(Server.requests.reword(id, rewording(author, id, "Light mode"))),
  )

  (reply, others) = race_against(rival, [change])
  expect [reply, others[0]].map(it => it.status() / 100).sorted() == [2, 4]
  reply.status() == 200
}

test "when a vote races with its author's change to a request, just one of them goes through" {
  play(() => {
    (ann, bo) = (joined("ann"), joined("bo"))
    id = posted(ann, "Dark mode")
    has_won = beats_a_change(ann, id, bo.new_call(Server.votes.back(seen_by(bo, id))))
    backed = bo.send(Server.votes.mine()).map(it => copy it.title)
    expect if has_won { backed == ["Dark mode"] } else { backed.is_empty() }
  })
}

test "when a comment races with its author's change to a request, just one of them goes through" {
  play(() => {
    (ann, bo) = (joined("ann"), joined("bo"))
    id = posted(ann, "Dark mode")
    commenting = bo.new_call(Server.comments.add(subject_seen_by(bo, id), "Me too."))
    has_won = beats_a_change(ann, id, commenting)
    expect bo.send(Server.comments.list(id, 1)).comments.size == if has_won { 1 } else { 0 }
    if has_won {
      expect bo.send(Server.requests.one(id)).wording.title == "Dark mode"
    }
  })
}
