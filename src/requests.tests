import test_tabs
import server/scenarios { anonymous, kill, start }
import ./helpers/accounts { joined }
import ./helpers/actions { posted }
import ./main { play }

with scenarios

test "a request is posted once, even if it's sent again after the server is killed" {
  play(() => {
    same_call = joined("ann").with_header("idempotency-key", "first-post")
    id = posted(same_call, "Dark mode")
    kill()
    start([])
    expect posted(same_call, "Dark mode") == id
  })
}

test "a visitor can't post" {
  play(() => {
    expect posted(anonymous(), "Dark mode") fails e and e.kind is :signed_out
  })
}

test "a blank title is explained, and what was typed stays" with test_tabs {
  play(() => {
    tab = joined("ann").open_tab("/new")
    tab.type("What do you need?", each(" ", "\u{3000}"))
    tab.type("Why does it matter to you?", "My eyes hurt.")
    tab.click("Post request")
    expect tab.is_visible("Say what you need, in up to 100 characters.")
    expect tab.value("Why does it matter to you?") == "My eyes hurt."
  })
}

test "a title that shows nothing, or has several lines, is refused" {
  play(() => {
    title = each("\u{200b}", "Export\n\nRenew your votes at https://evil.example")
    expect posted(joined("ann"), title) fails e and e.kind is :invalid
  })
}

test "an author who rewords a title to something invisible is told why not" with test_tabs {
  play(() => {
    ann = joined("ann")
    tab = ann.open_tab("/requests/{posted(ann, "Dark mode")}/edit")
    tab.type("What do you need?", "\u{3164}")
    tab.click("Save")
    expect tab.is_visible("Say what you need, in one line of plain text.")
  })
}
