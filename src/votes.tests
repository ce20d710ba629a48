import server/scenarios { TestClient, day, wait }
import ./helpers/accounts { joined }
import ./helpers/actions { posted, vote_for }
import ./main { play }

with scenarios

fn points_of(voter: TestClient) -> List<Int> {
  voter.send(Server.votes.mine()).map(it => Int(it.points))
}

test "posting a request casts its author's vote, which fades until they renew it" {
  play(() => {
    ann = joined("ann")
    id = posted(ann, "Dark mode")
    expect points_of(ann) == [6]
    wait(day * 65)
    expect points_of(ann) == [4]

    ann.send(Server.votes.renew(id))
    ann.send(Server.votes.renew(id))
    vote_for(ann, id)
    expect points_of(ann) == [6]

    // The extra renewals haven't bought any extra time.
    wait(day * 30)
    expect points_of(ann) == [5]
  })
}

test "renewing a vote at full strength starts its thirty days again" {
  play(() => {
    ann = joined("ann")
    id = posted(ann, "Dark mode")
    wait(day * 20)
    ann.send(Server.votes.renew(id))
    wait(day * 20)
    expect points_of(ann) == [6]
  })
}

test "nothing that Bo does renews or ends Ann's vote" {
  play(() => {
    (ann, bo) = (joined("ann"), joined("bo"))
    id = posted(ann, "Dark mode")
    wait(day * 95)
    for call in [Server.votes.renew(id), Server.votes.let_go(id)] {
      expect bo.send(call) fails e and e.message == "You haven't voted for this request."
    }

    vote_for(bo, id)
    bo.send(Server.votes.renew(id))
    bo.send(Server.votes.let_go(id))
    expect points_of(ann) == [3] and points_of(bo) == [0]
  })
}

test "a late renewal doesn't undo letting go, but backing the request again does" {
  play(() => {
    ann = joined("ann")
    id = posted(ann, "Dark mode")
    ann.send(Server.votes.let_go(id))
    expect ann.send(Server.votes.renew(id)) fails e and e.message.starts_with("You've let go")
    vote_for(ann, id)
    expect points_of(ann) == [6]
  })
}

test "nobody can vote for a request that isn't there" {
  play(() => {
    backing = Server.votes.back(Seen.of(Version { id: "nothing", revision: 1 }))
    expect joined("ann").send(backing) fails e and e.kind is :not_found
  })
}

test "a renewal that was confirmed survives a crash or a failing disk" {
  play(() => {
    ann = joined("ann")
    id = posted(ann, "Dark mode")
    wait(day * 31)
    is_unconfirmed = simulate(() => ann.send(Server.votes.renew(id)) fails _)
    expect points_of(ann) == [6] or (is_unconfirmed and points_of(ann) == [5])
  })
}
