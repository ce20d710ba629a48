// A person's own votes. No export takes a voter or a date, since those are always the caller and
// the present.
import calls { Seen }
import server/backend { Now, Tx, User }
import ../share/fading { Points, Vote }
import ../share/status { Status }
import ./requests { Version }
import ./state { Request, State, shown_title }

// `points` is what the vote adds to its request's score, so it's frozen when that is.
// `merged_titles` names the requests that they had voted for, and that were merged into this one.
pub data MyVote {
  key request_id: Text,
  title: Text,
  status: Status,
  vote: Vote,
  points: Points,
  next_drop: Moment?,
  merged_titles: List<Text>,
}

export query mine(user: User, now: Now, db: State) -> List<MyVote> {
  claim if db.is_valid() { succeeds }
  claim if succeeds {
    every id: Text {
      result.any(it => it.request_id == id)
        == (db.saved_vote(id, user.id) is not none and not db.is_merged(id))
    }
  }

  claim if succeeds {
    every it in result {
      db.saved_vote(it.request_id, user.id) == it.vote
        and db.requests.row(it.request_id) is some(request)
        and it.points == it.vote.points(request.clock(now))
        and (it.title, it.status) == (shown_title(request.wording), request.status)
        and it.next_drop
          == if it.status is :planned | :shipped { none } else { it.vote.next_drop(now) }
    }
  }

  merged_titles = titles_by_kept_id(db.own_merged_requests(user))
  db.own_votes(user).map(((request_id, vote)) => {
    request = db.request(request_id)
    MyVote {
      request_id,
      title: request.wording.title,
      status: request.status,
      vote,
      points: vote.points(request.clock(now)),
      next_drop: if request.status.is_frozen() { none } else { vote.next_drop(now) },
      merged_titles: merged_titles.get(request_id) else [],
    }
  })
}

fn titles_by_kept_id(merged: [(Text, Request)]) -> Map<Text, List<Text>> {
  var titles = Map<Text, List<Text>>()
  for (kept_id, request) in merged {
    titles.get_or_insert(kept_id, []).push(request.wording.title)
  }

  titles
}

// If they already have a vote for it, as from another device, this renews that one.
export mutation back(edit db: State, edit tx: Tx, seen: Seen<Version>) {
  claim succeeds == (is_open(old db, seen.value.id) and requests.is_current(old db, seen.value))
  claim if succeeds {
    db.saved_vote(seen.value.id, tx.user_id) == Vote.held(tx.now)
  }

  claim db.has_same_votes_except(old db, seen.value.id)

  id = seen.value.id
  db.check_voting_is_open(id)
  _ = requests.as_seen(db, seen)
  db.save_vote(tx, id, :held(tx.now))
}

export mutation renew(user: User, edit db: State, edit tx: Tx, id: Text) {
  claim succeeds == (is_open(old db, id) and (old db).saved_vote(id, user.id) is some(:held(_)))
  claim if succeeds { db.saved_vote(id, tx.user_id) == Vote.held(tx.now) }
  claim db.has_same_votes_except(old db, id)

  db.check_voting_is_open(id)
  match db.own_vote(user, id) {
    some(:held(_)) => db.save_vote(tx, id, :held(tx.now))
    some(:let_go) =>
      fail calls.invalid("You've let go of this vote. Back the request again if you want it.")
    none => fail calls.invalid(no_vote)
  }
}

export mutation let_go(user: User, edit db: State, edit tx: Tx, id: Text) {
  claim succeeds == (is_open(old db, id) and (old db).saved_vote(id, user.id) is not none)
  claim if succeeds { db.saved_vote(id, tx.user_id) == Vote.let_go }
  claim db.has_same_votes_except(old db, id)

  db.check_voting_is_open(id)
  if db.own_vote(user, id) is none { fail calls.invalid(no_vote) }
  db.save_vote(tx, id, :let_go)
}

spec fn is_open(db: State, id: Str) -> Bool { db.is_listed(id, :open) }

const no_vote = "You haven't voted for this request."
