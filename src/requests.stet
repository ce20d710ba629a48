// Reading, posting, rewording and deleting a request.
import calls { Edit, Seen }
import server/backend { Now, Tx, User }
import ../share/status { Status }
import ../share/wording { Wording, is_one_visible_line }
import ./account
import ./roles
import ./state { Request, State, Support, Trend }
import ../share/fading { Vote }

// A request as someone saw it. Their screen may be out of date, so the page passes this back.
pub data Version { id: Text, revision: Int }

pub spec fn is_current(db: State, version: Version) -> Bool {
  db.requests.row(version.id)?.revision == version.revision
}

// Returns the saved request, unless it has changed since they saw it.
pub fn as_seen(db: State, seen: Seen<Version>) -> Request {
  request = db.saved_request(seen.value.id)
  seen.check_unchanged(Version { id: seen.value.id, revision: request.revision })
  request
}

pub data ShownDecision { manager: Text, made_at: Moment, note: Text, rewrite: ShownRewrite? }
pub data ShownRewrite { manager: Text, made_at: Moment }

pub data Link { key id: Text, title: Text }

// `kept` is the last request kept, which may not be the one that this manager chose.
pub data ShownMerge { manager: Text, made_at: Moment, kept: Link }

pub data ShownRequest {
  version: Version,
  wording: Wording,
  author: Text,
  posted_at: Moment,
  status: Status,
  decision: ShownDecision?,
  frozen_at: Moment?,
  support: Support,
  thawed_strength: Int?,
  may_reword: Bool,
  may_delete: Bool,
  merge: ShownMerge?,
  merged_in: List<Link>,
}

export query one(user: User, now: Now, db: State, id: Text) -> ShownRequest {
  claim succeeds == db.requests.has(id)
  claim if succeeds and not db.is_merged(id) { db.has_support(id, now, result.support) }
  claim if succeeds and db.is_merged(id) {
    result.support == Support { strength: 0, backers: 0, ever_voted: 0 }
  }

  claim if succeeds and result.status == :planned and roles.is_manager(user.role) {
    result.thawed_strength is some(strength) and strength == db.worth_at(id, now)
  }

  request = db.request(id)
  ShownRequest {
    version: Version { id, revision: request.revision },
    wording: request.wording,
    author: account.name_of(db, request.author_id),
    posted_at: request.posted_at,
    status: request.status,
    decision: request.decision.map(decision => ShownDecision {
      manager: account.name_of(db, decision.manager_id),
      made_at: decision.made_at,
      note: decision.note,
      rewrite: decision.rewrite.map(it => ShownRewrite {
        manager: account.name_of(db, it.manager_id),
        made_at: it.made_at,
      }),
    }),
    frozen_at: request.frozen_at,
    support: db.support(id, now),
    thawed_strength: db.thawed_strength(user, id, now),
    may_reword: db.why_not_reword(user, id) is none,
    may_delete: db.why_not_delete(user, id) is none,
    merge: request.merge.map(merge => ShownMerge {
      manager: account.name_of(db, merge.manager_id),
      made_at: merge.made_at,
      kept: link_to(db, merge.kept_id),
    }),
    merged_in: db.merged_ids(id).map(merged_id => link_to(db, merged_id)),
  }
}

fn link_to(db: State, id: Str) -> Link {
  request = db.find_request(id) else panic("a kept request is deleted with those merged into it")
  Link { id, title: request.wording.title }
}

export query trend(now: Now, db: State, id: Text) -> Trend { db.trend(id, now) }

// Posting a request also votes for it. Returns the new request's id.
export mutation post(user: User, edit db: State, edit tx: Tx, wording: Wording) -> Text {
  claim succeeds == (is_one_visible_line(wording.title) and (old db).may_post(tx, :request))
  claim if succeeds { db.requests.row(result)?.wording == wording }
  claim if succeeds { db.saved_vote(result, tx.user_id) == Vote.held(tx.now) }
  claim if succeeds { db.has_same_votes_except(old db, result) }

  check_title(wording.title)
  db.count_post(tx, :request)
  id = tx.new_id()
  db.requests.insert(id, Request { author_id: user.id, wording, posted_at: tx.now })
  db.save_vote(tx, id, :held(tx.now))
  id
}

export mutation reword(user: User, edit db: State, id: Text, change: Edit<Wording>) -> Wording {
  if db.why_not_reword(user, id) is some(reason) { fail calls.forbidden(reason) }
  reworded = change.over(db.request(id).wording)
  check_title(reworded.title)
  request = db.saved_request(id)
  if reworded != request.wording {
    db.requests.put(id, Request { ..request, wording: reworded, revision: request.revision + 1 })
  }

  reworded
}

fn check_title(title: Str) {
  if not is_one_visible_line(title) {
    fail calls.invalid("Say what you need, in one line of plain text.", field: "title")
  }
}

export mutation delete(user: User, edit db: State, seen: Seen<Version>) {
  // A manager can always take a merged request down, and nobody else can.
  claim if (old db).is_merged(seen.value.id) {
    succeeds == (roles.is_manager(user.role) and is_current(old db, seen.value))
  }

  claim if succeeds { db.requests.row(seen.value.id) is none }
  claim if (old db).is_valid() and (old db).is_merged(seen.value.id) {
    every other: Text {
      other == seen.value.id or db.requests.row(other) == (old db).requests.row(other)
    }
  }

  id = seen.value.id
  if db.why_not_delete(user, id) is some(reason) { fail calls.forbidden(reason) }
  _ = as_seen(db, seen)
  db.remove_request(id)
}
