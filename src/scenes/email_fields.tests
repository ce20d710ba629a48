// What each form's email field lets through. one_mailbox.tests has the rest on joining.
import test_tabs { BrowserTab, css, open_tab }
import server/scenarios
import ../helpers/accounts { signed_in }
import ../main { play }
import ../people

with scenarios, test_tabs

const no_match = "Those details don't match an account."
const on_its_way = "If that address has an account, a link is on its way."

fn is_stopped_at(tab: BrowserTab, field: Str) -> Bool {
  tab.count(css(".field-error")) == 1 and tab.attribute(field, "aria-invalid") == "true"
}

test "signing in and asking for a link need an @, but let any letter come before it" {
  set_time_limit(2m)
  (address, button, answer) =
    each(("/", "Sign in", no_match), ("/forgot-password", "Send a link", on_its_way))
  play(() => {
    tab = open_tab(address)
    if button == "Sign in" { tab.type("Password", "a-password") }
    tab.type("Email", "ann")
    tab.click(button)
    expect is_stopped_at(tab, "Email") and not tab.screen().contains(answer)

    tab.type("Email", "éva@example.com")
    tab.click(button)
    expect not is_stopped_at(tab, "Email") and tab.screen().contains(answer)
  })
}

test "an invitation's address is checked and respelled by the browser" {
  set_time_limit(2m)
  play(() => {
    admin = signed_in("admin")
    tab = admin.open_tab("/people")
    tab.click("Invite someone")
    tab.type("Their name", "Guest")
    for address in ["ann", "éva@example.com"] {
      tab.type("Their email", address)
      tab.click("Invite")
      expect is_stopped_at(tab, "Their email")
    }

    tab.type("Their email", "cy@bücher.example")
    tab.click("Invite")
    expect admin.send(Server.people.list()).map(it => copy it.email)
      == ["admin@example.com", "cy@xn--bcher-kva.example"]
  })
}
