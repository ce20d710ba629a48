import test_tabs { css, open_tab }
import server/scenarios
import ../helpers/accounts { joined }
import ../helpers/actions { posted }
import ../helpers/screens { join_by_form, sign_in_by_form }
import ../main { play }

with scenarios, test_tabs

test "a visitor follows a link to a request, joins, backs it and signs out" {
  play(() => {
    tab = open_tab("/requests/{posted(joined("ann"), "Dark mode")}")
    expect tab.texts(css(".staircase strong")) == ["6", "5", "4", "3", "2", "1", "0"]
    expect tab.is_visible("Day 180") and not tab.is_visible("Dark mode")
    join_by_form(tab, "bo")
    tab.click("Back this: Dark mode")
    expect tab.is_visible("12 points")

    tab.click("Account menu")
    tab.click("Sign out")
    expect tab.is_visible("Create an account") and not tab.is_visible("Dark mode")
  })
}

test "the example in README.md goes as it says" {
  play(() => {
    (tab, score) = (open_tab("/"), css(".strength strong"))
    join_by_form(tab, "ann")
    tab.click("New request")
    tab.type("What do you need?", "Dark mode")
    tab.click("Post request")
    expect tab.texts(score) == ["6 points"]

    tab.click("Account menu")
    tab.click("Sign out")
    sign_in_by_form(tab, "admin", "a-password")
    tab.click("Back this: Dark mode")
    expect tab.texts(score) == ["12 points"] and tab.is_visible("2 ever voted")

    tab.click("Dark mode")
    tab.click("Mark as planned")
    tab.click("Save decision")
    expect tab.texts(score) == ["12 points"] and tab.has_text(css(".score"), "Frozen on Mar 1")
  })
}
