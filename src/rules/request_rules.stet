// What rules.stet asks of a change to the requests and their comments. A row is none before it's
// added, and after it's removed.
part of state

fn posts_as_self(before: State, after: State, tx: Tx) -> Bool {
  after.requests.all_new_values(before.requests, it => it.author_id, id => id == tx.user_id)
}

fn has_legible_titles(before: State, after: State) -> Bool {
  after.requests.all_new_values(
    before.requests,
    it => it.wording.title,
    title => is_one_visible_line(title),
  )
}

// Without this, someone could put their own name on another's request, and then reword it.
fn keeps_bylines(before: State, after: State, tx: Tx) -> Bool {
  after.requests.all_changes(before.requests, (_, old_row, new_row) => {
    request = new_row else return true
    earlier = old_row else return request.posted_at == tx.now
    request.author_id == earlier.author_id and request.posted_at == earlier.posted_at
  })
}

// A vote or a decision from a screen that's behind is only refused if the revision has moved.
fn raises_revisions(before: State, after: State) -> Bool {
  after.requests.all_changes(before.requests, (_, old_row, new_row) => {
    (some(earlier), some(request)) = (old_row, new_row) else return true
    request.revision > earlier.revision
  })
}

fn decides_nothing(before: State, after: State) -> Bool {
  after.requests.all_changes(before.requests, (_, old_row, new_row) => {
    request = new_row else return true
    not is_decided_anew(old_row, request)
  })
}

// A new status needs a new decision, or it would be shown under the last manager's name. A new note
// needs a rewrite, for the same reason.
fn decides_as_self(before: State, after: State, tx: Tx) -> Bool {
  after.requests.all_changes(before.requests, (_, old_row, new_row) => {
    request = new_row else return true
    if not is_decided_anew(old_row, request) { return true }
    Decision { manager_id, made_at, rewrite, .. } = request.decision else return false
    if old_row?.status == request.status and old_row?.decision is some(earlier) {
      manager_id == earlier.manager_id
        and made_at == earlier.made_at
        and rewrite == Rewrite { manager_id: tx.user_id, made_at: tx.now }
    } else {
      manager_id == tx.user_id and made_at == tx.now and rewrite is none
    }
  })
}

// A new request counts as having been open.
fn is_decided_anew(old_row: Request?, request: Request) -> Bool {
  request.status != (old_row?.status else :open) or request.decision != old_row?.decision
}

// This doesn't call `can_become`, or a slip there would change the rule along with the code.
fn ships_in_order(before: State, after: State) -> Bool {
  after.requests.all_changes(before.requests, (_, old_row, new_row) => {
    request = new_row else return true
    match (old_row?.status else :open, request.status) {
      (:shipped, next) => next is :shipped | :planned
      (earlier, :shipped) => earlier == :planned
      else => true
    }
  })
}

fn keeps_clocks_stopped(before: State, after: State, tx: Tx) -> Bool {
  after.requests.all_changes(before.requests, (_, old_row, new_row) => {
    new_row?.frozen_at is none or new_row?.frozen_at == (old_row?.frozen_at else tx.now)
  })
}

fn keeps_wording(before: State, after: State, tx: Tx) -> Bool {
  after.requests.all_changes(before.requests, (id, old_row, new_row) => {
    request = old_row else return true
    new_row is none
      or new_row?.wording == request.wording
      or is_theirs_alone(before, tx, id, request)
  })
}

fn keeps_requests(before: State, after: State, tx: Tx) -> Bool {
  after.requests.all_changes(before.requests, (id, old_row, new_row) => {
    request = old_row else return true
    new_row is not none
      or is_theirs_alone(before, tx, id, request)
      or (is_manager(tx.role) and is_set_aside(request))
  })
}

fn is_set_aside(request: Request) -> Bool {
  request.status == :declined or request.merge is not none
}

// A request always has its author's vote (links.stet), so a lone one is theirs.
fn is_theirs_alone(db: State, tx: Tx, id: Str, request: Request) -> Bool {
  request.author_id == tx.user_id
    and request.status == :open
    and db.votes.count_under(id) <= 1
    and not db.has_others_comment(id, tx.user_id)
    and not request.shows_a_note()
    and request.merge is none
    and db.merged_ids(id).is_empty()
}

fn comments_as_self(before: State, after: State, tx: Tx) -> Bool {
  after.comments.all_changes(before.comments, (_, old_row, new_row) => {
    comment = new_row else return true
    old_row is none
      and comment.author_id == tx.user_id
      and comment.posted_at == tx.now
      and comment.is_from_manager == is_manager(tx.role)
  })
}

fn keeps_comments(before: State, after: State, tx: Tx) -> Bool {
  after.comments.all_changes(before.comments, ((request_id, _), old_row, new_row) => {
    new_row is not none
      or old_row?.author_id == tx.user_id
      or is_manager(tx.role)
      or not after.requests.has(request_id)
  })
}
