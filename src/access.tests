import server/access_test { Customer }
import server/scenarios { anonymous }
import server/two_worlds
import ./helpers/accounts { invited, joined, signed_in }
import ./helpers/actions { mark, posted, seen_by }
import ./main { play }
import ./merges
import ./people
import ./votes

// This fails if a customer can see or change what's another's, or use what's only for staff. It
// finds each export by itself, and the list has those that are meant to be shared.
test "each route keeps users apart" with scenarios {
  set_time_limit(5m)
  access_test.run(play, set_up_users, [
    :shared("/_calls/account/join"),
    :shared("/_calls/reset/*"),
    :shared("/_calls/board/*"),
    :shared("/_calls/comments/add"),
    :shared("/_calls/comments/list"),
    :shared("/_calls/requests/one"),
    :shared("/_calls/requests/trend"),
    :shared("/_calls/similar/to_title"),
    :shared("/_calls/votes/back"),
  ])
}

// The test above lets a `:shared` route send anything. This one plays a scene twice, changing only
// a secret, and fails if any route then sends an outsider something different.
test "only staff can tell what a member's email address is" with scenarios {
  set_time_limit(5m)
  two_worlds.run(play, worlds => {
    (admin, (bo, _)) = (signed_in("admin"), invited("bo"))
    _ = worlds.secretly_either(
      owner: admin,
      outsiders: [bo, anonymous()],
      () => admin.post_call(Server.people.invite("Ann", "ann@example.com", :customer)),
      () => admin.post_call(Server.people.invite("Ann", "amy@example.com", :customer)),
    )
  })
}

test "a customer can't tell which of two others has voted" with scenarios {
  set_time_limit(5m)
  two_worlds.run(play, worlds => {
    (ann, bo, cy) = (joined("ann"), joined("bo"), joined("cy"))
    seen = seen_by(ann, posted(ann, "Dark mode"))
    backing = Server.votes.back(seen)
    _ = worlds.secretly_either(
      owner: signed_in("admin"),
      outsiders: [ann, anonymous()],
      () => bo.post_call(backing),
      () => cy.post_call(backing),
    )

    other = seen_by(ann, posted(ann, "Night mode"))
    _ = ann.post_call(Server.merges.preview(seen.value.id, other.value.id))
    _ = ann.post_call(Server.merges.merge(seen, other))

    // The test can't make up a mailed code, so this has an outsider set a password with a real one.
    _ = invited("di")
  })
}

// List what a lower role may use after `except`, so that a route that's added later is refused too.
const only_for_admins = """
  /_calls/people/* except /_calls/people/list /_calls/people/invite /_calls/people/withdraw
  /_calls/people/set_disabled
  """

// This is called for each of two users, on one server. If the test can't make an export work, it
// prints a line to add here, and a release waits for that.
fn set_up_users(name: Str) -> Customer {
  (user, signed_out, admin) = (joined(name), joined("old-{name}"), signed_in("admin"))
  expect signed_out.post("/_calls/sign_out", "").status() == 204
  ((manager, _), (leaver, leaver_id)) =
    (invited("manager-{name}", :manager), invited("left-{name}", :manager))
  shipped = posted(user, "Dark mode")
  mark(manager, shipped, :planned)
  mark(manager, shipped, :shipped)
  Customer {
    people: [user],
    staff: [copy admin, copy manager],  // They may see every user's data.
    staff_only: ["/_calls/people/*", "/_calls/decisions/*", "/_calls/merges/*"],
    refused: [(signed_out, "/_calls/account/my_name"), (manager, only_for_admins)],
    leavers: [(leaver, admin.new_call(Server.people.set_disabled(leaver_id, true)))],
  }
}
