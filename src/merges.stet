// A product manager's merging of a duplicate into the request that's kept.
import calls { Seen }
import server/backend { Now, Staff, Tx }
import ./requests { Version }
import ./state { State, Support }

// The kept request, with its figures before and after the merge.
pub data Outcome { version: Version, title: Text, before: Support, after: Support }

// A refusal is part of the reply, since a page goes on showing the last result of a query that
// fails.
pub type Preview = possible(Outcome) | refused(reason: Text)

export query preview(staff: Staff, now: Now, db: State, id: Text, kept_id: Text) -> Preview {
  db.check_may_merge(id, kept_id) catch refusal { return :refused(refusal.message) }
  kept = db.request(kept_id)
  :possible(Outcome {
    version: Version { id: kept_id, revision: kept.revision },
    title: kept.wording.title,
    before: db.support(kept_id, now),
    after: db.support_if_merged(staff, id, kept_id, now),
  })
}

export mutation merge(
  _: Staff,
  edit db: State,
  edit tx: Tx,
  duplicate: Seen<Version>,
  kept: Seen<Version>,
) {
  claim succeeds
    == (duplicate.value.id != kept.value.id
      and is_open_as_seen(old db, duplicate.value)
      and is_open_as_seen(old db, kept.value))
  claim if succeeds {
    db.requests.row(duplicate.value.id)?.merge?.kept_id == kept.value.id
  }

  claim identical(db.comments, old db.comments) and db.has_same_post_counts(old db)

  // These refusals say more than that something has changed, so they come first.
  db.check_may_merge(duplicate.value.id, kept.value.id)
  _ = requests.as_seen(db, duplicate)
  _ = requests.as_seen(db, kept)
  db.merge(tx, duplicate.value.id, kept.value.id)
}

spec fn is_open_as_seen(db: State, version: Version) -> Bool {
  db.is_listed(version.id, :open) and requests.is_current(db, version)
}
