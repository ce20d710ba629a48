import server/scenarios { day, kill, start, wait }
import ./helpers/accounts { invited, joined, signed_in }
import ./helpers/actions { mark, posted, seen_by, vote_for }
import ./helpers/races { race_against }
import ./helpers/readings { figures }
import ./main { play }
import ./requests
import ./votes

with scenarios

test "a planned score stays frozen through time, a new note, shipping and a restart" {
  play(() => {
    (ann, bo, (pat, _)) = (joined("ann"), joined("bo"), invited("pat", :manager))
    id = posted(ann, "Dark mode")
    wait(day * 35)
    vote_for(bo, id)
    wait(day * 35)
    mark(pat, id, :planned)
    expect figures(ann, id) == (4 + 5, 2)

    wait(day * 100)
    mark(pat, id, :planned, "It's taking longer than we hoped.")
    expect figures(ann, id) == (9, 2)
    wait(day * 100)
    mark(pat, id, :shipped)
    kill()
    start([])
    expect figures(ann, id) == (9, 2)
  })
}

test "a request that's no longer planned counts its votes by their age again" {
  play(() => {
    (ann, admin) = (joined("ann"), signed_in("admin"))
    id = posted(ann, "Dark mode")
    mark(admin, id, :planned)
    wait(day * 65)
    mark(admin, id, each(:open, :declined))
    expect figures(ann, id) == (4, 1)

    wait(day * 30)
    mark(admin, id, :planned)
    wait(day * 30)
    expect figures(ann, id) == (3, 1)
  })
}

test "only a manager is told what a planned request would score without its freeze" {
  play(() => {
    (ann, (pat, _)) = (joined("ann"), invited("pat", :manager))
    id = posted(ann, "Dark mode")
    mark(pat, id, :planned)
    wait(day * 65)
    expect pat.send(Server.requests.one(id)).thawed_strength == 4
    expect ann.send(Server.requests.one(id)).thawed_strength is none
  })
}

test "voting closes when a request is decided" {
  play(() => {
    (ann, bo, status) = (joined("ann"), joined("bo"), each(Status.planned, Status.declined))
    id = posted(ann, "Dark mode")
    mark(signed_in("admin"), id, status)
    refusal = "This request has been {status.name}, so voting is closed."
    expect vote_for(bo, id) fails e and e.message == refusal
    expect ann.send(Server.votes.renew(id)) fails e and e.message == refusal
    expect ann.send(Server.votes.let_go(id)) fails e and e.message == refusal
  })
}

test "a customer can't decide, even on their own request" {
  play(() => {
    ann = joined("ann")
    expect mark(ann, posted(ann, "Dark mode"), :planned) fails e and e.kind is :forbidden
  })
}

test "a request isn't shipped before it's planned" {
  play(() => {
    expect mark(signed_in("admin"), posted(joined("ann"), "Dark mode"), :shipped) fails e
      and e.message == "A request that's open can't be marked as shipped."
  })
}

test "a shipped request can only go back to planned, and keeps its score there" {
  play(() => {
    (admin, id) = (signed_in("admin"), posted(joined("ann"), "Dark mode"))
    wait(day * 35)
    mark(admin, id, :planned)
    mark(admin, id, :shipped)
    wait(day * 60)
    for status in [Status.open, :declined] {
      expect mark(admin, id, status) fails e
        and e.message == "A request that's shipped can't be marked as {status.name}."
    }

    mark(admin, id, :planned)
    expect admin.send(Server.requests.one(id)).status == :planned and figures(admin, id) == (5, 1)
  })
}

test "a manager whose screen is behind can't overwrite another's decision" {
  play(() => {
    (admin, (pat, _)) = (signed_in("admin"), invited("pat", :manager))
    id = posted(joined("ann"), "Dark mode")
    while_open = seen_by(pat, id)
    mark(admin, id, :planned)
    expect pat.send(Server.decisions.decide(while_open, :declined, "")) fails e
      and e.code == "changed_elsewhere"
  })
}

test "when votes race with a plan, the frozen score has just those that were accepted" {
  play(() => {
    (admin, id) = (signed_in("admin"), posted(joined("ann"), "Dark mode"))
    seen = seen_by(admin, id)
    backings = ["bo", "cy", "di"].map(name => joined(name).new_call(Server.votes.back(seen)))
    (planning, replies) =
      race_against(admin.new_call(Server.decisions.decide(seen, :planned, "")), backings)
    expect planning.status() == 200
    voters = 1 + replies.count(reply => reply.status() == 200)
    wait(day * 200)
    expect figures(admin, id) == (6 * voters, voters)
  })
}
