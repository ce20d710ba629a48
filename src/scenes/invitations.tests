import random
import test_tabs { open_tab }
import server/scenarios { TestClient, anonymous, day, kill, start, wait }
import ../account
import ../helpers/accounts { address_of, id_of, invited, joined, link_for, signed_in, try_to_join }
import ../helpers/races { race_against }
import ../main { play }
import ../people
import ../reset
import ../roles { Role }

with scenarios

const dead_link = "This link has been used or has expired."

fn accepts(code: Str) -> Bool {
  anonymous().send(Server.reset.set_password(code, "a-password")) catch refusal {
    expect refusal.message == dead_link
    return false
  }

  true
}

fn listed(staff: TestClient) -> List<Text> {
  staff.send(Server.people.list()).map(it => copy it.name)
}

test "disabling or demoting someone withdraws their invitations, and undoing it brings none back"
    with test_tabs {
  play(() => {
    (admin, (eve, eve_id), (pat, _)) =
      (signed_in("admin"), invited("eve", :admin), invited("pat", :manager))
    spares_link = link_for(eve, "spare", :admin)
    expect accepts(link_for(eve, "bo", :customer))
    cys_link = link_for(pat, "cy", :customer)
    kill()
    start([])
    if each(true, false) {
      for is_disabled in [true, false] {
        admin.send(Server.people.set_disabled(eve_id, is_disabled))
      }
    } else {
      for role in [Role.manager, :admin] { admin.send(Server.people.set_role(eve_id, role)) }
    }

    tab = open_tab("/reset#{spares_link}")
    tab.type("Password", "a-password")
    tab.click("Set password")
    expect tab.is_visible(dead_link)
    expect listed(admin) == ["Admin", "eve", "pat", "bo", "cy"]
    expect not joined("spare").send(Server.account.is_staff())
    expect signed_in("bo").send(Server.account.my_name()) == "bo"
    expect accepts(cys_link)
  })
}

test "an invitation belongs to whoever last sent it or changed its role" {
  play(() => {
    (admin, (eve, eve_id), (pat, pat_id)) =
      (signed_in("admin"), invited("eve", :admin), invited("pat", :manager))
    dis_link = link_for(admin, "di", :customer)
    eve.send(Server.people.set_role(id_of(eve, "di"), :admin))
    flos_role = each(Role.customer, Role.admin)
    _ = link_for(eve, "flo", flos_role)
    flos_link = link_for(admin, "flo", flos_role)
    guss_link = link_for(pat, "gus", :customer)
    admin.send(Server.people.set_role(pat_id, :admin))
    admin.send(Server.people.set_disabled(eve_id, true))
    expect [dis_link, flos_link, guss_link].map(code => accepts(code)) == [false, true, true]
  })
}

test "an expired invitation holds its mailbox until it's withdrawn" {
  play(() => {
    (admin, (pat, pat_id)) = (signed_in("admin"), invited("pat", :manager))
    code = link_for(pat, "cy", :customer)
    wait(day * 8)
    expect not accepts(code) and listed(admin) == ["Admin", "pat", "cy"]
    expect try_to_join("cy+1").contains("This mailbox already has an account.")

    admin.send(Server.people.set_role(pat_id, :customer))
    expect listed(admin) == ["Admin", "pat"]
    expect try_to_join("cy+1").status() == 200
  })
}

test "an invitation that races with its sender's removal is either refused or withdrawn" {
  play(() => {
    (admin, (eve, eve_id)) = (signed_in("admin"), invited("eve", :admin))
    inviting = eve.new_call(Server.people.invite("spare", "spare@example.com", :admin))
    removal =
      each(Server.people.set_disabled(eve_id, true), Server.people.set_role(eve_id, :manager))
    expect race_against(admin.new_call(removal), [inviting]).0.status() == 200
    expect listed(admin) == ["Admin", "eve"]
  })
}

test "if a link is used just as its sender is disabled, either the account stays or the link is dead" {
  play(() => {
    (admin, (eve, eve_id)) = (signed_in("admin"), invited("eve", :admin))
    code = link_for(eve, "spare", :admin)
    accepting = anonymous().new_call(Server.reset.set_password(code, "a-password"))
    (disabling, replies) =
      race_against(admin.new_call(Server.people.set_disabled(eve_id, true)), [accepting])
    expect disabling.status() == 200
    expect listed(admin).has("spare") == (replies[0].status() == 200)
  })
}

// ## A plain model of who has an account

// `code` is none once the person who was invited has been disabled.
data PlainInvitation { sender: Text, code: Text? }

data PlainAccount {
  name: Text,
  role: Role,
  is_disabled: Bool = false,
  invitation: PlainInvitation? = none,  // until it's accepted
}

fn PlainAccount.may_change(self, other: PlainAccount) -> Bool {
  @name != other.name and (@role == :admin or other.role == :customer)
}

type Office { accounts: List<PlainAccount> = [PlainAccount { name: "admin", role: :admin }] }

fn Office.invite(edit self, actor: PlainAccount, name: Str, role: Role) {
  place = @accounts.find_where(it => it.name == name)
  if place is some(i) {
    earlier = @accounts[i]
    if earlier.invitation is none or earlier.is_disabled or not actor.may_change(earlier) { return }
  }

  code = link_for(signed_in(actor.name), name, role)
  account = PlainAccount { name, role, invitation: PlainInvitation { sender: actor.name, code } }
  if place is some(i) { @accounts[i] = account } else { @accounts.push(account) }
}

fn Office.accept(edit self, which: Int) {
  expect accepts(@accounts[which].invitation?.code else return)
  @accounts[which].invitation = none
}

fn Office.set_role(edit self, actor: PlainAccount, which: Int, role: Role) {
  (client, was) = (signed_in(actor.name), copy @accounts[which])
  client.send(Server.people.set_role(id_of(client, was.name), role))
  @accounts[which].role = role
  if role != was.role and edit @accounts[which].invitation is some(it) { it.sender = actor.name }
  if Int(role) < Int(was.role) { @withdraw(it => it.invitation?.sender == was.name) }
}

fn Office.set_disabled(edit self, actor: PlainAccount, which: Int, is_disabled: Bool) {
  (client, name) = (signed_in(actor.name), copy @accounts[which].name)
  client.send(Server.people.set_disabled(id_of(client, name), is_disabled))
  @accounts[which].is_disabled = is_disabled
  if not is_disabled { return }
  if edit @accounts[which].invitation is some(it) { it.code = none }
  @withdraw(it => it.invitation?.sender == name)
}

fn Office.withdraw(edit self, is_withdrawn: fn(PlainAccount) -> Bool) {
  for account in @accounts {
    if is_withdrawn(account) and account.invitation?.code is some(code) { expect not accepts(code) }
  }

  @accounts = @accounts.filter(it => not is_withdrawn(it))
}

fn Office.staff(self) -> List<PlainAccount> {
  @accounts.filter(it => it.role != :customer and not it.is_disabled and it.invitation is none)
}

fn Office.take_step(edit self, edit rng: random.Rng) {
  staff = @staff()
  (actor, which) = (copy staff[rng.below(staff.size)], rng.below(@accounts.size))
  (target, role) = (copy @accounts[which], Role.all[rng.below(3)])
  may_change = actor.may_change(target)
  match rng.below(12) {
    0..=3 =>
      @invite(actor, "guest{rng.below(6)}", if actor.role == :admin { role } else { :customer })
    4 => @accept(which)
    5..=7 => if may_change and actor.role == :admin { @set_role(actor, which, role) }
    8..=9 => if may_change { @set_disabled(actor, which, not target.is_disabled) }
    10 => if may_change and target.invitation is not none {
      client = signed_in(actor.name)
      client.send(Server.people.withdraw(id_of(client, target.name)))
      @withdraw(it => it.name == target.name)
    }
    else => {
      kill()
      start([])
    }
  }

  expect signed_in(@staff()[0].name)
      .send(Server.people.list())
      .map(it => (copy it.email, it.role, it.is_disabled, it.is_invited))
    == @accounts.map(
      it => (address_of(it.name), it.role, it.is_disabled, it.invitation is not none)
    )
}

test "a link works until whoever is behind it is disabled or demoted, whatever else the staff do" {
  set_time_limit(5m)
  seed = each(0..12)
  play(() => {
    var office = Office {}, rng = random.new(seed)
    for (name, role) in [("eve", Role.admin), ("sam", :admin), ("pat", :manager)] {
      _ = invited(name, role)
      office.accounts.push(PlainAccount { name, role })
    }

    for _ in 0..60 { office.take_step(edit rng) }
    for which in 0..office.accounts.size { office.accept(which) }
  })
}
