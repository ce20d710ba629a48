import test_tabs { css }
import server/scenarios { becomes_true, day, wait }
import ../comments
import ../helpers/accounts { joined, signed_in }
import ../helpers/actions { comment_on, delete_request, posted, subject_seen_by }
import ../main { play }

with scenarios, test_tabs

test "comments appear in order under their own request, and a manager's are marked" {
  play(() => {
    ann = joined("ann")
    id = posted(ann, "Dark mode")
    comment_on(ann, posted(ann, "CSV export"), "This is elsewhere.")
    tab = ann.open_tab("/requests/{id}")
    tab.type("Your comment", "Any news?")
    tab.click("Comment")
    expect tab.value("Your comment") == ""

    comment_on(signed_in("admin"), id, "Soon.")
    expect becomes_true(5s, () => tab.texts(css(".discussion .written")) == ["Any news?", "Soon."])
    expect tab.texts(css(".discussion strong")) == ["ann", "Admin"]
    expect tab.texts(css(".discussion li:first-child .badge")).is_empty()
    expect tab.texts(css(".discussion li:last-child .badge")) == ["Product team"]
  })
}

test "only its author or a manager deletes a comment" {
  play(() => {
    (ann, bo) = (joined("ann"), joined("bo"))
    id = posted(ann, "Dark mode")
    comment_on(bo, id, "Me too.")
    deleting = Server.comments.delete(id, bo.send(Server.comments.list(id, 1)).comments[0].id)
    expect not ann.open_tab("/requests/{id}").is_visible("Delete bo's comment")
    expect ann.send(deleting) fails e and e.message == "That isn't your comment."

    tab = signed_in(each("bo", "admin")).open_tab("/requests/{id}")
    tab.click("Delete bo's comment")
    tab.click("Delete it")
    expect bo.send(Server.comments.list(id, 1)).comments.is_empty()
  })
}

test "a deleted request keeps no comments, and takes no more" {
  play(() => {
    ann = joined("ann")
    id = posted(ann, "Dark mode")
    comment_on(ann, id, "Never mind.")
    as_it_was = subject_seen_by(ann, id)
    delete_request(ann, id)
    expect ann.send(Server.comments.list(id, 1)).comments.is_empty()
    expect ann.send(Server.comments.add(as_it_was, "Wait!")) fails e and e.kind is :not_found
  })
}

test "a long discussion is shown a page at a time" {
  play(() => {
    ann = joined("ann")
    id = posted(ann, "Dark mode")
    for number in 1..=100 { comment_on(ann, id, "{number}") }
    wait(day)  // That's all that she may write today.
    tab = ann.open_tab("/requests/{id}")
    expect tab.texts(css(".discussion .written")) == List.filled_by(50, i => "{i + 1}")

    // What's typed outlasts a turn of the page, and a new comment takes its writer to the last.
    tab.type("Your comment", "One more")
    tab.click("Next page")
    expect tab.texts(css(".discussion .written")) == List.filled_by(50, i => "{i + 51}")
    tab.click("Comment")
    expect tab.texts(css(".discussion .written")) == ["One more"]

    wait(1s)
    tab.click("Delete ann's comment")
    tab.click("Delete it")
    expect tab.texts(css(".discussion .written")).last() == "100"
  })
}
