import random
import test_tabs { BrowserTab, css }
import server/scenarios { day, wait }
import ../helpers/accounts { joined, signed_in }
import ../helpers/actions { mark, posted, vote_for }
import ../main { play }
import ../requests

with scenarios, test_tabs

const no_fall = "This ends the freeze."

fn fall(figures: Str) -> Text {
  "This ends the freeze. Its score will fall from {figures}, and planning it again won't bring "
    + "those points back."
}

// Opens the button's dialog, and cancels it.
fn warnings(tab: BrowserTab, button: Str) -> List<Text> {
  tab.click(button)
  found = tab.texts(css("dialog .alert"))
  tab.click("Cancel")
  found
}

test "a manager is told what a planned request will lose before they reopen or decline it" {
  play(() => {
    id = posted(joined("ann"), "Dark mode")
    vote_for(joined("bo"), id)
    wait(day * 40)
    mark(signed_in("admin"), id, :planned)
    for (days, warning) in [
      (5, Text(no_fall)),
      (55, fall("10 points to 6")),
      (125, fall("10 points to 0")),
    ] {
      wait(day * days)
      tab = signed_in("admin").open_tab("/requests/{id}")
      for button in ["Reopen", "Decline"] { expect warnings(tab, button) == [warning] }
      for button in ["Mark as shipped", "Rewrite the note"] {
        expect warnings(tab, button).is_empty()
      }

      expect tab.texts(css(".score .strength strong")) == ["10 points"]
      tab.close()
    }

    tab = signed_in("admin").open_tab("/requests/{id}")
    tab.click("Reopen")
    tab.click("Save decision")
    expect tab.texts(css(".score .strength strong")) == ["0 points"]
    tab.click("Decline")
    tab.click("Save decision")
    expect warnings(tab, "Reopen").is_empty()
  })
}

test "the warning keeps up with a vote that drops while the dialog is open" {
  play(() => {
    (admin, id) = (signed_in("admin"), posted(joined("ann"), "Dark mode"))
    wait(day * 150)
    mark(admin, id, :planned)
    wait(day * 30 - 1m)
    tab = admin.open_tab("/requests/{id}")
    tab.click("Reopen")
    expect tab.texts(css("dialog .alert")) == [no_fall]
    wait(2m)
    expect tab.texts(css("dialog .alert")) == [fall("1 point to 0")]
  })
}

test "whichever button a manager presses, its dialog has warned of just what then happens" {
  set_time_limit(3m)
  seed = each(0..6)
  play(() => {
    names = ["ann", "bo", "cy"]
    for name in names { _ = joined(name) }
    (id, admin) = (posted(signed_in("ann"), "Dark mode"), signed_in("admin"))
    var rng = random.new(seed)
    for _ in 0..12 {
      if admin.send(Server.requests.one(id)).status == :open {
        for name in names {
          if rng.below(2) == 0 { vote_for(signed_in(name), id) }
        }
      }

      wait(day * [1, 10, 30][rng.below(3)])
      tab = admin.open_tab("/requests/{id}")
      buttons = tab.texts(css(".decisions button"))
      tab.click(buttons[rng.below(buttons.size)])
      (warned, before) = (tab.texts(css("dialog .alert")), admin.send(Server.requests.one(id)))
      tab.click("Save decision")
      after = admin.send(Server.requests.one(id))
      tab.close()

      (from, to) = (before.support.strength, after.support.strength)
      if to < from {
        expect warned == [fall("{from.with_noun("point", "points")} to {to}")]
      } else if before.frozen_at is not none and after.frozen_at is none {
        expect warned == [no_fall]
      } else {
        expect warned.is_empty()
      }
    }
  })
}
