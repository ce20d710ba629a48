// What a product manager does with a request.
import calls { Seen }
import fields
import server/backend { Now, Staff, Tx }
import ../share/status { Status }
import ../share/wording { Note }
import ./account
import ./requests { Version }
import ./state { Decision, Request, Rewrite, State }

// `renewed_at` is none for someone who has let go.
pub data Voter { key id: Text, name: Text, points: Int, renewed_at: Moment? }

pub Voter is fields.Fields

export query voters(staff: Staff, now: Now, db: State, id: Text) -> List<Voter> {
  at = db.saved_request(id).clock(now)
  db.voters(staff, id).map(((voter_id, vote)) => Voter {
    id: voter_id,
    name: account.name_of(db, voter_id),
    points: vote.points(at),
    renewed_at: if vote is :held(renewed_at) { renewed_at } else { none },
  })
}

export mutation decide(
  _: Staff,
  edit db: State,
  edit tx: Tx,
  seen: Seen<Version>,
  status: Status,
  note: Note,
) {
  claim succeeds
    == (requests.is_current(old db, seen.value)
      and not (old db).is_merged(seen.value.id)
      and (old db).requests.row(seen.value.id)?.status.can_become(status) == true)
  claim if succeeds {
    db.requests.row(seen.value.id) is some(decided)
      and decided.status == status
      and decided.decision?.note == note
  }

  // This is the figure that the manager was warned of.
  claim if succeeds and status is :open | :declined {
    db.support(seen.value.id, tx.now).strength == (old db).worth_at(seen.value.id, tx.now)
  }

  db.check_not_merged(seen.value.id)
  request = requests.as_seen(db, seen)
  if not request.status.can_become(status) {
    fail calls.invalid("A request that's {request.status.name} can't be marked as {status.name}.")
  }

  decision = if status == request.status and request.decision is some(earlier) {
    Decision { ..earlier, note, rewrite: Rewrite { manager_id: tx.user_id, made_at: tx.now } }
  } else {
    Decision { manager_id: tx.user_id, made_at: tx.now, note }
  }

  db.requests.put(seen.value.id, Request {
    ..request,
    status,
    decision,
    frozen_at: if status.is_frozen() { request.clock(tx.now) } else { none },
    revision: request.revision + 1,
  })
}
