// A person's own votes. No export takes a voter or a date, since those are always the caller and
// the present.
import calls
import server/backend { Now, Tx, User }
import ../share/fading { Points, Vote }
import ./state { State }

pub data MyVote {
  key request_id: Text,
  title: Text,
  vote: Vote,
  points: Points,
  next_drop: Moment?,
}

export query mine(user: User, now: Now, db: State) -> List<MyVote> {
  db.own_votes(user).map(((request_id, vote)) => MyVote {
    request_id,
    title: db.request(request_id).wording.title,
    vote,
    points: vote.points(now),
    next_drop: vote.next_drop(now),
  })
}

// If they already have a vote for it, as from another device, this renews that one.
export mutation back(edit db: State, edit tx: Tx, id: Text) {
  db.check_voting_is_open(id)
  db.save_vote(tx, id, :held(tx.now))
}

export mutation renew(user: User, edit db: State, edit tx: Tx, id: Text) {
  db.check_voting_is_open(id)
  match db.own_vote(user, id) {
    some(:held(_)) => db.save_vote(tx, id, :held(tx.now))
    some(:let_go) =>
      fail calls.invalid("You've let go of this vote. Back the request again if you want it.")
    none => fail calls.invalid(no_vote)
  }
}

export mutation let_go(user: User, edit db: State, edit tx: Tx, id: Text) {
  db.check_voting_is_open(id)
  if db.own_vote(user, id) is none { fail calls.invalid(no_vote) }
  db.save_vote(tx, id, :let_go)
}

const no_vote = "You haven't voted for this request."
