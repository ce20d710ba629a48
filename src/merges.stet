// A product manager's merging of a duplicate into the request that's kept.
import calls { Seen }
import server/backend { Staff, Tx }
import ./requests { Version }
import ./state { State }

export mutation merge(
  _: Staff,
  edit db: State,
  edit tx: Tx,
  duplicate: Seen<Version>,
  kept: Seen<Version>,
) {
  // These refusals say more than that something has changed, so they come first.
  db.check_may_merge(duplicate.value.id, kept.value.id)
  _ = requests.as_seen(db, duplicate)
  _ = requests.as_seen(db, kept)
  db.merge(tx, duplicate.value.id, kept.value.id)
}
