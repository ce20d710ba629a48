import tasks
import test_tabs { open_tab }
import server/scenarios { Reply, anonymous, checkpoint }
import ../account { code_to_join, join_by_form, join_call, joined, mailed_code, signed_in }
import ../main { play }
import ../people { invited }
import ../reset

with scenarios

const refusal = "This mailbox already has an account."

fn try_to_join(name: Str) -> Reply { join_call(name, code_to_join(name)).send() }

// In the order that they were added, after the admin's.
fn addresses() -> List<Text> {
  signed_in("admin").send(Server.people.list())[1..].map(it => copy it.email)
}

test "a second address for a mailbox is refused, even if its account is disabled" with test_tabs {
  play(() => {
    (_, admin) = (joined("ann"), signed_in("admin"))
    if each(false, true) {
      admin.send(Server.people.set_disabled(admin.send(Server.people.list())[1].id, true))
    }

    tab = open_tab("/")
    join_by_form(tab, "Ann+1")
    expect tab.is_visible(refusal)
    for name in ["a.nn", "ann@example.org"] { _ = joined(name) }
    expect addresses() == ["ann@example.com", "a.nn@example.com", "ann@example.org"]
  })
}

test "without the mailed code, nobody can tell that a mailbox has an account" {
  play(() => {
    _ = joined("ann")
    code: Text? = each(none, some("k7qm-2x9d-ht4b"))
    (taken, free) = (join_call("Ann+1", code).send(), join_call("Amy+1", code).send())
    expect (taken.status(), taken.body) == (free.status(), free.body)
  })
}

test "an address with a + is kept as it is, and a manager may invite another for its mailbox" {
  play(() => {
    _ = joined("bo+shop")
    for name in ["bo", "bo+a+b"] { expect try_to_join(name).contains(refusal) }

    since = checkpoint()
    anonymous().send(Server.reset.send_link("bo+shop@example.com"))
    anonymous().send(Server.reset.set_password(mailed_code("bo+shop", since), "a-password"))

    (manager, _) = invited("pat", :manager)
    manager.send(Server.people.invite("bo+work", "bo+work@example.com", :customer))
    anonymous().send(Server.reset.set_password(mailed_code("bo+work", since), "a-password"))
    for name in ["bo+shop", "bo+work"] {
      expect signed_in(name).send(Server.account.my_name()) == name
    }
  })
}

test "when two addresses for a mailbox send their codes at once, just one joins" {
  play(() => {
    racers = ["cy+1", "cy+2"].map(name => join_call(name, code_to_join(name)))
    replies = simulate(only: [], () => tasks.map_index(2, i => racers[i].send()))
    expect replies.count(reply => reply.status() == 200) == 1
    expect replies.count(reply => reply.contains(refusal)) == 1
    expect addresses().size == 1
  })
}
