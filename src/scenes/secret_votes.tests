// Each of these plays a scene twice, changing only whose the votes are, and fails if a customer or
// a visitor is then sent anything different. access.tests does the same for one fresh vote.
import server/scenarios { Reply, TestClient, anonymous, day, wait }
import server/two_worlds
import ../../share/status { Status }
import ../comments
import ../decisions
import ../helpers/accounts { invited, joined, signed_in }
import ../helpers/actions {
  comment_on, mark, merge_into, posted, rewording, seen_by, subject_seen_by, vote_for,
}
import ../main { play }
import ../merges
import ../requests
import ../votes

with scenarios

// Four people take turns at these parts, and the fourth part is never to vote.
data Parts { id: Text, renewer: TestClient, forgetter: TestClient, quitter: TestClient }

fn parts(id: Str, people: [TestClient], turn: Int) -> Parts {
  Parts {
    id,
    renewer: people[turn % 4],
    forgetter: people[(turn + 1) % 4],
    quitter: people[(turn + 2) % 4],
  }
}

// This takes 100 days.
fn vote_and_change_minds(requests: [Parts]) -> Reply {
  for it in requests {
    for voter in [it.renewer, it.forgetter, it.quitter] { vote_for(voter, it.id) }
  }

  wait(day * 100)
  for it in requests { it.renewer.send(Server.votes.renew(it.id)) }
  replies = requests.map(it => it.quitter.post_call(Server.votes.let_go(it.id)))
  expect replies.all(reply => reply.status() == 200)
  replies[0]
}

// A comment's label mustn't give its writer's vote away, so the scenes have everyone comment.
fn discuss(ids: [Text], writers: [TestClient]) {
  for id in ids {
    for writer in writers { comment_on(writer, id, "Export") }
  }
}

// The test can't try every id with every page number, so the scene asks for the one that matters.
fn read_discussion(outsider: TestClient, id: Str) {
  expect not outsider.send(Server.comments.list(id, 1)).comments.is_empty()
}

// The test can't make up a write whose id and revision agree, so the scene sends those. Most are
// refused, and it's the refusals that are compared.
fn try_each_write(outsider: TestClient, id: Str) {
  seen = seen_by(outsider, id)
  _ = outsider.post_call(Server.requests.reword(id, rewording(outsider, id, "Reworded")))
  _ = outsider.post_call(Server.merges.preview(id, id))
  for call in [
    Server.requests.delete(seen),
    Server.decisions.decide(seen, :planned, ""),
    Server.merges.merge(seen, seen),
    Server.votes.renew(id),
    Server.votes.let_go(id),
    Server.votes.back(seen),
    Server.comments.add(subject_seen_by(outsider, id), "Export"),
  ] {
    _ = outsider.post_call(call)
  }
}

test "a customer can't tell whose votes faded, were renewed or were let go, at any status" {
  set_time_limit(10m)
  two_worlds.run(play, worlds => {
    (admin, ann) = (signed_in("admin"), joined("ann"))
    people = ["bo", "cy", "di", "ed"].map(name => joined(name))
    ids = Status.all.map(_ => posted(ann, "Export"))
    discuss(ids, people)

    // In one world each person has the same part in every request. In the other, none of them has
    // that part in any, and it varies from one request to the next.
    _ = worlds.secretly_either(
      owner: admin,
      outsiders: [ann, anonymous()],
      () => vote_and_change_minds(ids.map(id => parts(id, people, 0))),
      () => vote_and_change_minds(List.filled_by(4, i => parts(ids[i], people, 1 + i % 3))),
    )

    // A forgotten vote freezes at two points, and elsewhere it goes on to fade out.
    wait(day * 25)
    [_open, planned, shipped, declined] = ids else panic("there's one for each status")
    for id in [planned, shipped] { mark(admin, id, :planned) }
    mark(admin, shipped, :shipped)
    mark(admin, declined, :declined)
    wait(day * 60)
    for id in ids {
      read_discussion(ann, id)
      try_each_write(ann, id)
    }

    // The test can't make up a mailed code, so this has an outsider set a password with a real one.
    _ = invited("flo")
  })
}

// How many voted for both shows in the totals, so that's the same in the two worlds.
test "a customer can't tell whose votes a merge moved" {
  set_time_limit(10m)
  two_worlds.run(play, worlds => {
    (admin, ann) = (signed_in("admin"), joined("ann"))
    people = ["bo", "cy", "di", "ed"].map(name => joined(name))
    (id, kept) = (posted(ann, "Export"), posted(ann, "Export"))
    discuss([id, kept], people)
    _ = worlds.secretly_either(
      owner: admin,
      outsiders: [ann, anonymous()],
      () => vote_and_change_minds([parts(id, people, 0), parts(kept, people, 1)]),
      () => vote_and_change_minds([parts(id, people, 2), parts(kept, people, 3)]),
    )

    merge_into(admin, id, kept)
    wait(day * 35)
    _ = ann.post_call(Server.merges.preview(id, kept))
    for request_id in [id, kept] {
      read_discussion(ann, request_id)
      try_each_write(ann, request_id)
    }

    _ = invited("flo")
  })
}

fn renew_and_let_go(id: Str, renewer: TestClient, quitter: TestClient) -> Reply {
  quitter.send(Server.votes.let_go(id))
  renewer.post_call(Server.votes.renew(id))
}

// Everyone knows that its author voted for a request, but not what they did next.
test "a customer can't tell whether it was the author who let go, even after a plan is undone" {
  set_time_limit(10m)
  two_worlds.run(play, worlds => {
    (admin, ann, bo, cy) = (signed_in("admin"), joined("ann"), joined("bo"), joined("cy"))
    id = posted(bo, "Export")
    vote_for(cy, id)
    discuss([id], [bo, cy])
    wait(day * 35)
    _ = worlds.secretly_either(
      owner: admin,
      outsiders: [ann, anonymous()],
      () => renew_and_let_go(id, renewer: bo, quitter: cy),
      () => renew_and_let_go(id, renewer: cy, quitter: bo),
    )

    mark(admin, id, :planned)
    wait(day * 35)
    mark(admin, id, :open)
    read_discussion(ann, id)
    try_each_write(ann, id)
    _ = invited("di")
  })
}
