import test_tabs { open_tab }
import server/scenarios { TestClient, anonymous, checkpoint, day, wait }
import ./helpers/accounts { joined, mailed_code, post_join }
import ./helpers/screens { sign_in_by_form }
import ./main { play }

test "signing in takes the right password, which its owner can change" with scenarios, test_tabs {
  play(() => {
    (_, tab) = (joined("ann"), open_tab("/"))
    sign_in_by_form(tab, "ann", "a-wrong-one")
    expect tab.is_visible("Those details don't match an account.")
    sign_in_by_form(tab, "ann", "a-password")
    tab.visit("/account")
    tab.type("Current password", "a-password")
    tab.type("New password", "another-password")
    tab.click("Change password")
    expect tab.is_visible("Your password has been changed.")
  })
}

test "nobody joins without the code that was mailed to their address" with scenarios {
  play(() => {
    since = checkpoint()
    _ = post_join("ann", none)
    code = if anyone_may_join { mailed_code("ann", since) } else { "" }
    refusal = if anyone_may_join { "That code is wrong" } else { "You need an invitation" }
    expect post_join("bo", code).contains(refusal)
    expect anonymous().send(Server.account.sign_in("bo@example.com", "a-password")) fails _
  })
}

fn is_signed_in(client: TestClient) -> Bool {
  _ = client.send(Server.account.my_name()) catch refusal {
    expect refusal.kind is :signed_out
    return false
  }

  true
}

test "a sign-in lasts for a year, or 210 days without a visit" with scenarios {
  play(() => {
    (ann, bo, cy) = (joined("ann"), joined("bo"), joined("cy"))
    var today = 0
    for (visit_day, visitor, is_let_in) in [
      (180, cy, true),
      (209, ann, true),
      (211, bo, false),
      (364, cy, true),
      (366, cy, false),
    ] {
      wait(day * (visit_day - today))
      today = visit_day
      expect is_signed_in(visitor) == is_let_in
    }
  })
}
