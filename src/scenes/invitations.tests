import test_tabs { open_tab }
import server/scenarios { TestClient, anonymous, checkpoint, kill, start }
import ../account { joined, mailed_code, signed_in }
import ../main { play }
import ../people { id_of, invited, link_for }
import ../reset
import ../roles { Role }

with scenarios

const dead_link = "This link has been used or has expired."

fn accepts(code: Str) -> Bool {
  anonymous().send(Server.reset.set_password(code, "a-password")) catch refusal {
    expect refusal.message == dead_link
    return false
  }

  true
}

fn listed(staff: TestClient) -> List<Text> {
  staff.send(Server.people.list()).map(it => copy it.name)
}

test "disabling or demoting someone withdraws their invitations, and undoing it brings none back"
    with test_tabs {
  play(() => {
    (admin, (eve, eve_id), (pat, _)) =
      (signed_in("admin"), invited("eve", :admin), invited("pat", :manager))
    spares_link = link_for(eve, "spare", :admin)
    expect accepts(link_for(eve, "bo", :customer))
    cys_link = link_for(pat, "cy", :customer)
    kill()
    start([])
    if each(true, false) {
      for is_disabled in [true, false] {
        admin.send(Server.people.set_disabled(eve_id, is_disabled))
      }
    } else {
      for role in [Role.manager, :admin] { admin.send(Server.people.set_role(eve_id, role)) }
    }

    tab = open_tab("/reset#{spares_link}")
    tab.type("Password", "a-password")
    tab.click("Set password")
    expect tab.is_visible(dead_link)
    expect listed(admin) == ["Admin", "eve", "pat", "bo", "cy"]
    expect not joined("spare").send(Server.account.is_staff())
    expect signed_in("bo").send(Server.account.my_name()) == "bo"
    expect accepts(cys_link)
  })
}

test "an invitation belongs to whoever last sent it or changed its role" {
  play(() => {
    (admin, (eve, eve_id), (pat, pat_id)) =
      (signed_in("admin"), invited("eve", :admin), invited("pat", :manager))
    dis_link = link_for(admin, "di", :customer)
    eve.send(Server.people.set_role(id_of(eve, "di"), :admin))
    flos_role = each(Role.customer, Role.admin)
    _ = link_for(eve, "flo", flos_role)
    flos_link = link_for(admin, "flo", flos_role)
    guss_link = link_for(pat, "gus", :customer)
    admin.send(Server.people.set_role(pat_id, :admin))
    admin.send(Server.people.set_disabled(eve_id, true))
    expect [dis_link, flos_link, guss_link].map(code => accepts(code)) == [false, true, true]
  })
}
