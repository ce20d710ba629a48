import random
import test_tabs { BrowserTab, css, open_tab }
import server/scenarios { anonymous, checkpoint, kill, start, wait }
import ../account
import ../helpers/accounts {
  code_to_join, invited, join_call, joined, mailed_code, signed_in, try_to_join,
}
import ../helpers/races { race }
import ../helpers/screens { ask_to_join, join_by_form, sign_in_by_form }
import ../main { play }
import ../people
import ../reset

with scenarios

const refusal = "This mailbox already has an account."

// In the order that they were added, after the admin's.
fn addresses() -> List<Text> {
  signed_in("admin").send(Server.people.list())[1..].map(it => copy it.email)
}

test "a second address for a mailbox is refused, even if its account is disabled" with test_tabs {
  play(() => {
    (_, admin) = (joined("ann"), signed_in("admin"))
    if each(false, true) {
      admin.send(Server.people.set_disabled(admin.send(Server.people.list())[1].id, true))
    }

    tab = open_tab("/")
    join_by_form(tab, "Ann+1")
    expect tab.is_visible(refusal)
    for name in ["a.nn", "ann@example.org"] { _ = joined(name) }
    expect addresses() == ["ann@example.com", "a.nn@example.com", "ann@example.org"]
  })
}

test "without the mailed code, nobody can tell that a mailbox has an account" {
  play(() => {
    _ = joined("ann")
    code: Text? = each(none, some("k7qm-2x9d-ht4b"))
    (taken, free) = (join_call("Ann+1", code).send(), join_call("Amy+1", code).send())
    expect (taken.status(), taken.body) == (free.status(), free.body)
  })
}

test "an address with a + is kept as it is, and a manager may invite another for its mailbox" {
  play(() => {
    _ = joined("bo+shop")
    for name in ["bo", "bo+a+b"] { expect try_to_join(name).contains(refusal) }

    since = checkpoint()
    anonymous().send(Server.reset.send_link("bo+shop@example.com"))
    anonymous().send(Server.reset.set_password(mailed_code("bo+shop", since), "a-password"))

    (manager, _) = invited("pat", :manager)
    manager.send(Server.people.invite("bo+work", "bo+work@example.com", :customer))
    anonymous().send(Server.reset.set_password(mailed_code("bo+work", since), "a-password"))
    for name in ["bo+shop", "bo+work"] {
      expect signed_in(name).send(Server.account.my_name()) == name
    }
  })
}

test "when two addresses for a mailbox send their codes at once, just one joins" {
  play(() => {
    replies = race(["cy+1", "cy+2"].map(name => join_call(name, code_to_join(name))))
    expect replies.count(reply => reply.status() == 200) == 1
    expect replies.count(reply => reply.contains(refusal)) == 1
    expect addresses().size == 1
  })
}

const not_plain = "Write the part after the @ in plain letters, or ask for an invitation."

test "joining refuses a domain that isn't in plain letters, whether or not it has an account"
    with test_tabs {
  set_time_limit(2m)
  play(() => {
    (_, since) = (joined("ann"), checkpoint())
    for address in ["ann@ｅxample.com", "bo@bücher.example", "zed@ｅxample.com"] {
      expect join_call(address, none).send().contains(not_plain)
      tab = open_tab("/", browser: address)
      ask_to_join(tab, address)
      expect tab.is_visible(not_plain) and not tab.is_visible("Code")
      expect ["Email", "Name", "Password"].map(it => tab.value(it))
        == [address, address, "a-password"]
    }

    wait(1m)
    expect since.outgoing_calls("MAIL").is_empty()
  })
}

test "a plain domain can join, with any letters before the @, and can sign in again"
    with test_tabs {
  set_time_limit(2m)
  play(() => {
    for address in ["bo@xn--bcher-kva.example", "éva@example.com"] {
      tab = open_tab("/", browser: address)
      join_by_form(tab, address)
      expect tab.is_visible("Account menu")
      reset_and_sign_in(open_tab("/", browser: "{address} again"), address, address)
    }
  })
}

fn reset_and_sign_in(tab: BrowserTab, typed: Str, mailed_to: Str) {
  since = checkpoint()
  tab.click("Forgot your password?")
  tab.type("Email", typed)
  tab.click("Send a link")
  anonymous().send(Server.reset.set_password(mailed_code(mailed_to, since), "another-password"))
  tab.visit("/")
  sign_in_by_form(tab, typed, "another-password")
  expect tab.is_visible("Account menu")
}

test "a manager may invite any domain, and that account signs in and resets its password" {
  play(() => {
    (cy, for_the_relay) = ("cy@bücher.example", "cy@xn--bcher-kva.example")
    ((pat, _), before_inviting) = (invited("pat", :manager), checkpoint())
    pat.send(Server.people.invite("Cy", cy, :customer))
    invitation = mailed_code(for_the_relay, before_inviting)
    anonymous().send(Server.reset.set_password(invitation, "a-password"))
    expect signed_in(cy).send(Server.account.my_name()) == "Cy"

    since = checkpoint()
    anonymous().send(Server.reset.send_link(cy))
    anonymous()
      .send(Server.reset.set_password(mailed_code(for_the_relay, since), "another-password"))
    anonymous().send(Server.account.sign_in(cy, "another-password"))
  })
}

test "the forms still point out a blank address, and joining ignores a space around one"
    with test_tabs {
  set_time_limit(2m)
  play(() => {
    tab = open_tab("/forgot-password")
    tab.click("Send a link")
    expect tab.is_visible("This is required.")
    tab.visit("/")
    tab.click("Sign in")
    expect tab.count(css(".field-error")) == 2

    since = checkpoint()
    ask_to_join(tab, " ann@example.com ")
    tab.type("Code", mailed_code("ann", since))
    tab.click("Join")
    expect addresses() == ["ann@example.com"]
  })
}

// Chromium's email field has always sent such a domain in its plain spelling.
test "an account that a browser respelled still opens with the address as it was typed"
    with test_tabs {
  set_time_limit(2m)
  play(() => {
    _ = joined("bo@xn--bcher-kva.example")
    reset_and_sign_in(open_tab("/"), "bo@bücher.example", "bo@xn--bcher-kva.example")
  })
}

// An address is built from its parts, so the test knows its mailbox without reading the text.
data Address { mailbox: (Text, Text), text: Text }

fn random_address(edit rng: random.Rng) -> Address {
  name = ["ann", "a.nn", "anna", "ann-b", "admin"][rng.below(5)]
  tag = ["", "", "+", "+1", "+a+b", "+anna"][rng.below(6)]
  domain = ["example.com", "example.org"][rng.below(2)]
  text: Text = "{name}{tag}@{domain}"
  Address {
    mailbox: (name, domain),
    text: if rng.below(3) == 0 { text.upper_ascii() } else { text },
  }
}

test "someone can join just when their mailbox has no account, however the others came to be" {
  set_time_limit(2m)
  seed = each(0..8)
  play(() => {
    admin = signed_in("admin")
    var rng = random.new(seed)
    var accounts: List<Address> = [
      Address { mailbox: ("admin", "example.com"), text: "admin@example.com" },
    ]

    for _ in 0..40 {
      (address, which) = (random_address(edit rng), rng.below(accounts.size))
      person = copy admin.send(Server.people.list())[which]
      match rng.below(8) {
        0..=3 => {
          reply = try_to_join(address.text)
          sharers = accounts.filter(it => it.mailbox == address.mailbox)
          expect (reply.status() == 200) == sharers.is_empty()
          if sharers.is_empty() {
            accounts.push(address)
          } else if not sharers.any(it => it.text.equals_no_case_ascii(address.text)) {
            expect reply.contains(refusal)
          }
        }
        4 => if not accounts.any(it => it.text.equals_no_case_ascii(address.text)) {
          admin.send(Server.people.invite("Guest", address.text, :customer))
          accounts.push(address)
        }
        5 => if person.is_invited {
          admin.send(Server.people.withdraw(person.id))
          _ = accounts.remove(which)
        }
        6 => if person.may_change { admin.send(Server.people.set_disabled(person.id, true)) }
        else => {
          kill()
          start([])
        }
      }

      wait(15m)  // An address is only sent five codes an hour.
      expect addresses().map(it => it.lower_ascii())
        == accounts[1..].map(it => it.text.lower_ascii())
    }
  })
}
