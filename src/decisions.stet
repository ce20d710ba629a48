// What a product manager does with a request.
import calls { Seen }
import server/backend { Staff, Tx }
import ../share/status { Status }
import ../share/wording { Note }
import ./requests { Version }
import ./state { Decision, Request, State }

export mutation decide(
  staff: Staff,
  edit db: State,
  edit tx: Tx,
  seen: Seen<Version>,
  status: Status,
  note: Note,
) {
  request = requests.as_seen(db, seen)
  if not request.status.can_become(status) {
    fail calls.invalid("A request that's {request.status.name} can't be marked as {status.name}.")
  }

  db.requests.put(seen.value.id, Request {
    ..request,
    status,
    decision: Decision { manager_id: staff.id, made_at: tx.now, note },
    frozen_at: if status.is_frozen() { request.frozen_at else tx.now } else { none },
    revision: request.revision + 1,
  })
}
