// What rules.stet asks of a change to the requests and their comments. A row is none before it's
// added, and after it's removed.
part of state

fn check_requests_and_comments(before: State, after: State, edit tx: Tx) {
  authors_are_real =
    tx.keeps_rule("nobody posts a request in another's name", posts_as_self(before, after, tx))
  proved require authors_are_real

  titles_are_legible =
    tx.keeps_rule("a title is one line that can be seen", has_legible_titles(before, after))
  proved require titles_are_legible

  only_managers_decide = tx.keeps_rule(
    "only a manager decides on a request",
    is_manager(tx.role) or decides_nothing(before, after),
  )
  proved require only_managers_decide

  clocks_stay_stopped = tx.keeps_rule(
    "a request's clock stops when it's planned, and stays there",
    keeps_clocks_stopped(before, after, tx),
  )
  proved require clocks_stay_stopped

  decisions_are_signed = tx.keeps_rule(
    "a decision is in its maker's name, and dated now",
    decides_as_self(before, after, tx),
  )
  proved require decisions_are_signed

  shipping_is_in_order = tx.keeps_rule(
    "only a planned request is shipped, and it only goes back to planned",
    ships_in_order(before, after),
  )
  proved require shipping_is_in_order

  rewording_is_allowed = tx.keeps_rule(
    "only its author rewords a request, before anyone else acts on it",
    rewords_only_what_is_theirs_alone(before, after, tx),
  )
  proved require rewording_is_allowed

  deleting_is_allowed = tx.keeps_rule(
    "a request that others want isn't deleted unless it's declined or merged",
    deletes_only_own_or_set_aside_requests(before, after, tx),
  )
  proved require deleting_is_allowed

  bylines_are_fixed = tx.keeps_rule(
    "a request keeps its author and the time that it was posted",
    keeps_bylines(before, after, tx),
  )
  proved require bylines_are_fixed

  revisions_go_up =
    tx.keeps_rule("each change to a request raises its revision", raises_revisions(before, after))
  proved require revisions_go_up

  comments_are_signed =
    tx.keeps_rule("nobody puts words in another's mouth", comments_as_self(before, after, tx))
  proved require comments_are_signed

  comment_deleting_is_allowed = tx.keeps_rule(
    "only its author or a manager deletes a comment",
    deletes_comments_as_author_or_manager(before, after, tx),
  )
  proved require comment_deleting_is_allowed
}

fn posts_as_self(before: State, after: State, tx: Tx) -> Bool {
  after.requests.all_new_values(before.requests, it => it.author_id, id => id == tx.user_id)
}

fn has_legible_titles(before: State, after: State) -> Bool {
  after.requests.all_new_values(
    before.requests,
    it => it.wording.title,
    title => is_one_visible_line(title),
  )
}

// Without this, someone could put their own name on another's request, and then reword it.
fn keeps_bylines(before: State, after: State, tx: Tx) -> Bool {
  after.requests.all_changes(before.requests, (_, old_row, new_row) => {
    request = new_row else return true
    earlier = old_row else return request.posted_at == tx.now
    request.author_id == earlier.author_id and request.posted_at == earlier.posted_at
  })
}

// A vote or a decision from a screen that's behind is only refused if the revision has moved.
fn raises_revisions(before: State, after: State) -> Bool {
  after.requests.all_changes(before.requests, (_, old_row, new_row) => {
    (some(earlier), some(request)) = (old_row, new_row) else return true
    request.revision > earlier.revision
  })
}

fn decides_nothing(before: State, after: State) -> Bool {
  after.requests.all_changes(before.requests, (_, old_row, new_row) => {
    request = new_row else return true
    not is_decided_anew(old_row, request)
  })
}

// A new status needs a new decision, or it would be shown under the last manager's name. A new note
// needs a rewrite, for the same reason.
fn decides_as_self(before: State, after: State, tx: Tx) -> Bool {
  after.requests.all_changes(before.requests, (_, old_row, new_row) => {
    request = new_row else return true
    if not is_decided_anew(old_row, request) { return true }
    Decision { manager_id, made_at, rewrite, .. } = request.decision else return false
    if old_row?.status == request.status and old_row?.decision is some(earlier) {
      manager_id == earlier.manager_id
        and made_at == earlier.made_at
        and rewrite == Rewrite { manager_id: tx.user_id, made_at: tx.now }
    } else {
      manager_id == tx.user_id and made_at == tx.now and rewrite is none
    }
  })
}

// A new request counts as having been open.
fn is_decided_anew(old_row: Request?, request: Request) -> Bool {
  request.status != (old_row?.status else :open) or request.decision != old_row?.decision
}

// This doesn't call `can_become`, or a slip there would change the rule along with the code.
fn ships_in_order(before: State, after: State) -> Bool {
  after.requests.all_changes(before.requests, (_, old_row, new_row) => {
    request = new_row else return true
    match (old_row?.status else :open, request.status) {
      (:shipped, next) => next is :shipped | :planned
      (earlier, :shipped) => earlier == :planned
      else => true
    }
  })
}

fn keeps_clocks_stopped(before: State, after: State, tx: Tx) -> Bool {
  after.requests.all_changes(before.requests, (_, old_row, new_row) => {
    new_row?.frozen_at is none or new_row?.frozen_at == (old_row?.frozen_at else tx.now)
  })
}

fn rewords_only_what_is_theirs_alone(before: State, after: State, tx: Tx) -> Bool {
  after.requests.all_changes(before.requests, (id, old_row, new_row) => {
    request = old_row else return true
    new_row is none
      or new_row?.wording == request.wording
      or is_theirs_alone(before, tx, id, request)
  })
}

// Its author may while it's theirs alone, and a manager once it's declined or merged.
fn deletes_only_own_or_set_aside_requests(before: State, after: State, tx: Tx) -> Bool {
  after.requests.all_changes(before.requests, (id, old_row, new_row) => {
    request = old_row else return true
    new_row is not none
      or is_theirs_alone(before, tx, id, request)
      or (is_manager(tx.role) and is_set_aside(request))
  })
}

fn is_set_aside(request: Request) -> Bool {
  request.status == :declined or request.merge is not none
}

// A request always has its author's vote (links.stet), so a lone one is theirs.
fn is_theirs_alone(db: State, tx: Tx, id: Str, request: Request) -> Bool {
  request.author_id == tx.user_id
    and request.status == :open
    and db.votes.count_under(id) <= 1
    and not db.has_others_comment(id, tx.user_id)
    and not request.shows_a_note()
    and request.merge is none
    and db.merged_ids(id).is_empty()
}

fn comments_as_self(before: State, after: State, tx: Tx) -> Bool {
  after.comments.all_changes(before.comments, (_, old_row, new_row) => {
    comment = new_row else return true
    old_row is none
      and comment.author_id == tx.user_id
      and comment.posted_at == tx.now
      and comment.is_from_manager == is_manager(tx.role)
  })
}

// Anyone's comments also go with their request.
fn deletes_comments_as_author_or_manager(before: State, after: State, tx: Tx) -> Bool {
  after.comments.all_changes(before.comments, ((request_id, _), old_row, new_row) => {
    new_row is not none
      or old_row?.author_id == tx.user_id
      or is_manager(tx.role)
      or not after.requests.has(request_id)
  })
}
