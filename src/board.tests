import server/scenarios { anonymous }
import ./comments
import ./helpers/accounts { joined, signed_in }
import ./helpers/actions { mark, merge_into, posted }
import ./helpers/readings { titles }
import ./main { play }
import ./requests
import ./similar

with scenarios

test "each request is listed and counted under its own status" {
  play(() => {
    ann = joined("ann")
    for title in ["Export", "Import"] { _ = posted(ann, title) }
    mark(signed_in("admin"), posted(ann, "Dark mode"), :planned)
    expect titles(ann) == ["Export", "Import"] and titles(ann, :planned) == ["Dark mode"]
    expect ann.send(Server.board.counts())
      == [(:open, 2), (:planned, 1), (:shipped, 0), (:declined, 0)]
  })
}

test "a search needs every word, in the title or the details, in any case" {
  play(() => {
    ann = joined("ann")
    _ = posted(ann, "Export", "A résumé as a PDF")
    _ = posted(ann, "Export to CSV")
    expect titles(ann, search: "export") == ["Export", "Export to CSV"]
    expect titles(ann, search: " RESUME export") == ["Export"]
    expect titles(ann, search: "pdf csv").is_empty()
  })
}

test "a search that matches a merged request gives the last one kept, once, under its status" {
  play(() => {
    (ann, admin) = (joined("ann"), signed_in("admin"))
    _ = posted(ann, "Dark mode")
    (csv, sheet) = (posted(ann, "Export to CSV"), posted(ann, "Download as spreadsheet"))
    merge_into(admin, posted(ann, "Save a table", "To export it to Excel"), sheet)
    merge_into(admin, sheet, csv)
    for search in ["spreadsheet", "export", "Save a table", "excel"] {
      expect titles(ann, search: search) == ["Export to CSV"]
    }

    expect titles(ann, search: "csv spreadsheet").is_empty()  // No one wording has both.
    mark(admin, csv, :planned)
    expect titles(ann, search: "excel").is_empty()
    expect titles(ann, :planned, "excel") == ["Export to CSV"]
  })
}

test "the second page starts where the first ends, and a missing page gives the nearest" {
  play(() => {
    (ann, admin) = (joined("ann"), signed_in("admin"))
    for number in 1..=22 { _ = posted(admin, "{number}") }
    first = titles(ann, page: each(1, -5))
    expect first.size == 20 and first[19] == "20"
    expect titles(ann, page: 2) == ["21", "22"] and titles(ann, page: 99) == ["21", "22"]
  })
}

test "a visitor sees nothing of the board" {
  play(() => {
    id = posted(joined("ann"), "Dark mode")
    expect titles(anonymous()) fails e and e.kind is :signed_out
    expect anonymous().send(Server.board.counts()) fails e and e.kind is :signed_out
    expect anonymous().send(Server.requests.one(id)) fails e and e.kind is :signed_out
    expect anonymous().send(Server.requests.trend(id)) fails e and e.kind is :signed_out
    expect anonymous().send(Server.comments.list(id, 1)) fails e and e.kind is :signed_out
    expect anonymous().send(Server.similar.to_title("Dark")) fails e and e.kind is :signed_out
  })
}

test "a search that's far longer than a title is refused" {
  play(() => {
    ann = joined("ann")
    _ = posted(ann, "Export")
    body = `{"status": "open", "order": "strongest", "page": 1, "search": "?"}`
    reply = ann.post("/_calls/board/list", body.replace("?", "export ".repeat(1_000)))
    expect reply.status() == 400
  })
}
