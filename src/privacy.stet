// Proves that a request's details and the ranking don't depend on whose the votes are. Nothing
// calls this code. scenes/secret_votes.tests tries every other reply.
import server/backend { Now, User }
import ../share/status { Status }
import ./ranking
import ./requests
import ./state { State }

// A refusal could give a voter away too, so those are compared as well.
type Outcome<T, E> = replied(T) | refused(E)

fn outcome<T, E>(call: fn() -> T fails E) -> Outcome<T, E> {
  :replied(call() catch refusal { return :refused(refusal) })
}

pub fn a_request_hides_its_voters(
  user: User,
  now: Now,
  db: State,
  other: State,
  id: Text,
) -> ProofOnly<Bool> fails nothing {
  proved require db.differs_only_in_voters(other)
  claim result

  proof db.support_hides_voters(other, now)
  proof db.worth_hides_voters(other, id, now)
  first = outcome(() => requests.one(user, now, db, id))
  second = outcome(() => requests.one(user, now, other, id))
  proof_only(identical(first, second))
}

pub fn the_ranking_hides_its_voters(
  now: Now,
  db: State,
  other: State,
  status: Status,
) -> ProofOnly<Bool> fails nothing {
  proved require db.differs_only_in_voters(other)
  claim result

  proof db.support_hides_voters(other, now)
  (ids, other_ids) = (db.request_ids(status), other.request_ids(status))
  prove identical(ids, other_ids)
  supports = ids.map(id => db.support(id, now))
  other_supports = ids.map(id => other.support(id, now))
  prove every i in 0..ids.size { db.requests.row(ids[i]) is not none }
  prove every i in 0..ids.size { identical(supports[i], other_supports[i]) }
  (ours, theirs) = (ranking.standings(db, status, now), ranking.standings(other, status, now))
  proof_only(identical(ours, theirs))
}
