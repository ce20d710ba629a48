import test_tabs { css }
import server/scenarios { wait }
import ./helpers/accounts { joined, signed_in }
import ./helpers/actions { mark, merge_into, posted }
import ./main { play }

test "case, accents, plurals, punctuation and filler make no difference" {
  expect keywords("Please add Résumés (as a PDF)!") == keywords("resume pdf")
  expect keywords("resume pdf").size == 2
  expect keywords("Add support for it").is_empty()
}

test "someone who types a title is shown the three closest requests" with scenarios, test_tabs {
  play(() => {
    ann = joined("ann")
    for title in ["Dark mode", "Weekly reports", "Faster reports", "CSV export"] {
      _ = posted(ann, title)
    }

    mark(signed_in("admin"), posted(ann, "Export a report as CSV"), :planned)

    tab = joined("bo").open_tab("/new")
    expect tab.count(css(".lookalikes")) == 0
    tab.type("What do you need?", "Export reports to CSV")
    wait(1s)
    expect tab.texts(css(".lookalikes a"))
      == ["Export a report as CSV", "CSV export", "Weekly reports"]
    expect tab.texts(css(".lookalikes .badge")) == ["Planned", "Open", "Open"]
  })
}

test "a title that's like a merged request's suggests the kept one instead, once" with scenarios {
  play(() => {
    ann = joined("ann")
    (_, csv) = (posted(ann, "Export photos"), posted(ann, "Export to CSV"))
    for title in ["Download as spreadsheet", "Spreadsheet files"] {
      merge_into(signed_in("admin"), posted(ann, title), csv)
    }

    (title, suggested) = each(
      ("Export a spreadsheet", "Export photos, Export to CSV"),
      ("Download or export a spreadsheet", "Export to CSV, Export photos"),
      ("Spreadsheets", "Export to CSV"),
      ("Photos", "Export photos"),
    )

    expect ann.send(Server.similar.to_title(title)).map(it => copy it.title).join(", ") == suggested
  })
}
