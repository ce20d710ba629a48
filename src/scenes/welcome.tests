import test_tabs { css, open_tab }
import server/scenarios
import ../helpers/accounts { joined }
import ../helpers/actions { posted }
import ../helpers/screens { join_by_form }
import ../main { play }

with scenarios, test_tabs

test "a visitor follows a link to a request, joins, backs it and signs out" {
  play(() => {
    tab = open_tab("/requests/{posted(joined("ann"), "Dark mode")}")
    expect tab.texts(css(".staircase strong")) == ["6", "5", "4", "3", "2", "1", "0"]
    expect tab.is_visible("Day 180") and not tab.is_visible("Dark mode")
    join_by_form(tab, "bo")
    tab.click("Back this: Dark mode")
    expect tab.is_visible("12 points")

    tab.click("Account menu")
    tab.click("Sign out")
    expect tab.is_visible("Create an account") and not tab.is_visible("Dark mode")
  })
}
