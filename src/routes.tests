import server/scenarios { served_routes }
import ./account { signed_in }
import ./main { play }

with scenarios

test "no export reads far more than a form can send" {
  play(() => {
    (admin, huge) = (signed_in("admin"), `{"text": "?"}`.replace("?", "x".repeat(100_000)))
    exports = served_routes().filter(((_, path)) => path.strip_prefix("/_calls/")?.has('/') == true)
    expect exports.any(((_, path)) => path == "/_calls/board/list")
    for (method, path) in exports { expect admin.call(method, path, huge).status() == 413 }
  })
}
