import test_tabs { css }
import server/scenarios { wait }
import ./account { joined, signed_in }
import ./decisions { mark }
import ./main { play }
import ./requests { posted }

test "case, accents, plurals, punctuation and filler make no difference" {
  expect keywords("Please add Résumés (as a PDF)!") == keywords("resume pdf")
  expect keywords("resume pdf").size == 2
  expect keywords("Add support for it").is_empty()
}

test "someone who types a title is shown the three closest requests" with scenarios, test_tabs {
  play(() => {
    ann = joined("ann")
    for title in ["Dark mode", "Weekly reports", "Faster reports", "CSV export"] {
      _ = posted(ann, title)
    }

    mark(signed_in("admin"), posted(ann, "Export a report as CSV"), :planned)

    tab = joined("bo").open_tab("/new")
    expect tab.count(css(".lookalikes")) == 0
    tab.type("What do you need?", "Export reports to CSV")
    wait(1s)
    expect tab.texts(css(".lookalikes a"))
      == ["Export a report as CSV", "CSV export", "Weekly reports"]
    expect tab.texts(css(".lookalikes .badge")) == ["Planned", "Open", "Open"]
  })
}
