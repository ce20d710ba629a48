import test_tabs { css }
import server/scenarios { becomes_true, day, wait }
import ../comments
import ../helpers/accounts { invited, joined, signed_in }
import ../helpers/actions { comment_on, delete_request, posted, subject_seen_by }
import ../main { play }
import ../people

with scenarios, test_tabs

test "comments appear in order under their own request, and a manager's are marked" {
  play(() => {
    ann = joined("ann")
    id = posted(ann, "Dark mode")
    comment_on(ann, posted(ann, "CSV export"), "This is elsewhere.")
    tab = ann.open_tab("/requests/{id}")
    tab.type("Your comment", "Any news?")
    tab.click("Comment")
    expect tab.value("Your comment") == ""

    comment_on(signed_in("admin"), id, "Soon.")
    expect becomes_true(5s, () => tab.texts(css(".discussion .written")) == ["Any news?", "Soon."])
    expect tab.texts(css(".discussion strong")) == ["ann", "Admin"]
    expect tab.texts(css(".discussion li:first-child .badge")).is_empty()
    expect tab.texts(css(".discussion li:last-child .badge")) == ["Product team"]
  })
}

test "a comment is marked as the product team's by its writer's role when they wrote it" {
  play(() => {
    ((pat, pat_id), (ann, ann_id)) = (invited("pat", :manager), invited("ann"))
    (id, admin) = (posted(ann, "Dark mode"), signed_in("admin"))
    for writer in [pat, ann] { comment_on(writer, id, "Before.") }
    admin.send(Server.people.set_role(pat_id, :customer))
    admin.send(Server.people.set_role(ann_id, :manager))
    for writer in [pat, ann] { comment_on(writer, id, "After.") }
    tab = admin.open_tab("/requests/{id}")
    expect [1, 2, 3, 4].map(n => tab.texts(css(".discussion li:nth-child({n}) .badge")).join(""))
      == ["Product team", "", "", "Product team"]
  })
}

test "a comment can have 2,000 characters, and a longer one stays in its field" {
  play(() => {
    (ann, longest) = (joined("ann"), "é".repeat(2_000))
    tab = ann.open_tab("/requests/{posted(ann, "Dark mode")}")
    for text in [longest, "{longest}é"] {
      tab.type("Your comment", text)
      tab.click("Comment")
      expect tab.texts(css(".discussion .written")) == [longest]
    }

    expect tab.is_visible("Write a comment of up to 2,000 characters.")
    expect tab.value("Your comment") == "{longest}é"
  })
}

test "only its author or a manager deletes a comment" {
  play(() => {
    (ann, bo) = (joined("ann"), joined("bo"))
    id = posted(ann, "Dark mode")
    comment_on(bo, id, "Me too.")
    deleting = Server.comments.delete(id, bo.send(Server.comments.list(id, 1)).comments[0].id)
    expect not ann.open_tab("/requests/{id}").is_visible("Delete bo's comment")
    expect ann.send(deleting) fails e and e.message == "That isn't your comment."

    tab = signed_in(each("bo", "admin")).open_tab("/requests/{id}")
    tab.click("Delete bo's comment")
    tab.click("Delete it")
    expect bo.send(Server.comments.list(id, 1)).comments.is_empty()
  })
}

test "a deleted request keeps no comments, and takes no more" {
  play(() => {
    ann = joined("ann")
    id = posted(ann, "Dark mode")
    comment_on(ann, id, "Never mind.")
    as_it_was = subject_seen_by(ann, id)
    delete_request(ann, id)
    expect ann.send(Server.comments.list(id, 1)).comments.is_empty()
    expect ann.send(Server.comments.add(as_it_was, "Wait!")) fails e and e.kind is :not_found
  })
}

test "a long discussion is shown a page at a time" {
  play(() => {
    ann = joined("ann")
    id = posted(ann, "Dark mode")
    for number in 1..=100 { comment_on(ann, id, "{number}") }
    wait(day)  // That's all that she may write today.
    tab = ann.open_tab("/requests/{id}")
    expect tab.texts(css(".discussion .written")) == List.filled_by(50, i => "{i + 1}")

    // What's typed outlasts a turn of the page, and a new comment takes its writer to the last.
    tab.type("Your comment", "One more")
    tab.click("Next page")
    expect tab.texts(css(".discussion .written")) == List.filled_by(50, i => "{i + 51}")
    tab.click("Comment")
    expect tab.texts(css(".discussion .written")) == ["One more"]

    wait(1s)
    tab.click("Delete ann's comment")
    tab.click("Delete it")
    expect tab.texts(css(".discussion .written")).last() == "100"
  })
}
