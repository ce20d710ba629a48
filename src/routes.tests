import server/scenarios { served_routes }
import ../share/wording { Wording }
import ./helpers/accounts { signed_in }
import ./helpers/actions { comment_on, posted, reword }
import ./helpers/readings { titles }
import ./main { play }
import ./requests

with scenarios

test "no export reads far more than a form can send" {
  play(() => {
    (admin, huge) = (signed_in("admin"), `{"text": "?"}`.replace("?", "x".repeat(100_000)))
    exports = served_routes().filter(((_, path)) => path.strip_prefix("/_calls/")?.has('/') == true)
    expect exports.any(((_, path)) => path == "/_calls/board/list")
    for (method, path) in exports { expect admin.call(method, path, huge).status() == 413 }
  })
}

test "the longest wording can be reworded and commented on, and its whole title searched for" {
  play(() => {
    // A control code takes six bytes in JSON.
    was = Wording { title: "🔥".repeat(100), details: "\u{1}".repeat(4_000) }
    wanted = Wording { title: "🧊".repeat(100), details: "\u{2}".repeat(4_000) }
    admin = signed_in("admin")
    id = posted(admin, was.title, was.details)
    expect admin.send(Server.requests.one(id)).wording == was
    reword(admin, id, wanted.title, wanted.details)
    comment_on(admin, id, "\u{3}".repeat(2_000))
    expect titles(admin, search: wanted.title) == [wanted.title]
  })
}
