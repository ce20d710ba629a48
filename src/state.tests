// These tests break each rule in rules.stet on purpose. The mutations never do, so nothing else
// would notice if a rule were weakened or removed.

const long_ago = Moment.epoch()
const today = long_ago + 24h * 70
const tomorrow = today + 24h

fn request_by(author_id: Str) -> Request {
  Request { author_id, wording: Wording { title: "Dark mode", details: "" }, posted_at: long_ago }
}

fn post(edit db: State, id: Str, author_id: Str) {
  db.requests.put(id, Request { ..request_by(author_id), posted_at: today })
  cast(edit db, id, author_id, :held(today))
  set_counts(edit db, author_id, requests: 1)
}

fn set_counts(edit db: State, user_id: Str, requests: Size = 0, comments: Size = 0) {
  db.post_counts.put((user_id, time.date(today)), PostCounts { requests, comments })
}

fn add_comment(edit db: State, request_id: Str, author_id: Str) {
  db.comments.put((request_id, "new"), comment_by(author_id))
  set_counts(edit db, author_id, comments: 1)
}

fn cast(edit db: State, id: Str, voter_id: Str, vote: Vote) {
  db.votes.put((id, voter_id), vote)
  db.history.put((id, time.date(today), voter_id), vote)
}

const pats_decision = Decision { manager_id: "pat", made_at: today, note: "Soon." }
const sams_decision = Decision { manager_id: "sam", made_at: long_ago, note: "No." }

// Gives the request this status, as Pat would.
fn decide(edit db: State, id: Str, status: Status, decision: Decision? = pats_decision) {
  request = db.requests.get(id) else request_by("ann")
  frozen_at: Moment? = if status.is_frozen() { request.clock(today) } else { none }
  db.requests.put(id, Request { ..request, status, decision, frozen_at, revision: 2 })
}

fn planned_at(frozen_at: Moment) -> Request {
  Request { ..request_by("ann"), status: :planned, frozen_at }
}

fn merged_into(kept_id: Str) -> Request {
  Request { ..request_by("ann"), merge: Merge { kept_id, manager_id: "sam", made_at: long_ago } }
}

fn comment_by(author_id: Str, is_from_manager: Bool = false) -> Comment {
  Comment { author_id, is_from_manager, posted_at: today, text: "Yes, please." }
}

// Cy voted while the clock was a day fast.
const cys_row: (Text, time.Date, Text) = ("backed", time.date(tomorrow), "cy")

// Ann has posted and voted for these requests, whose ids say where they stand.
fn sample_state() -> State {
  var sample = State {}
  sample.requests.insert("open", request_by("ann"))
  sample.requests.insert("planned", planned_at(long_ago))
  sample.requests.insert("shipped", Request { ..planned_at(long_ago), status: :shipped })
  sample.requests.insert("declined", Request {
    ..request_by("ann"),
    status: :declined,
    decision: sams_decision,
  })

  sample.requests.insert("noted", Request { ..request_by("ann"), decision: sams_decision })
  sample.requests.insert("kept", request_by("ann"))
  sample.requests.insert("merged", merged_into("kept"))
  sample.requests.insert("merged and declined", merged_into("declined"))
  sample.requests.insert("backed", request_by("ann"))
  sample.votes.insert(("backed", "bo"), :held(long_ago))
  sample.requests.insert("discussed", request_by("ann"))
  for id in ["open", "discussed"] { sample.comments.insert((id, "first"), comment_by("ann")) }
  sample.comments.insert(("discussed", "second"), comment_by("bo"))
  set_counts(edit sample, "di", requests: 25, comments: 5)  // Di was a manager this morning.
  sample.inviters.insert("di", "sam")
  sample.reminded_at.insert("ann", today - 24h * 30)
  sample.reminded_at.insert("bo", today - 24h * 30 + 1ms)
  sample.reminded_at.insert("ed", tomorrow)  // These two were sent by a fast clock.
  sample.reminded_at.insert("fay", tomorrow + 1ms)
  for id in sample.requests.all().keys() { sample.votes.insert((id, "ann"), :held(long_ago)) }
  for (id, voter_id) in sample.votes.all().keys() {
    sample.history.insert((id, time.date(long_ago), voter_id), :held(long_ago))
  }

  sample.votes.insert(("backed", "cy"), :held(tomorrow))
  sample.history.insert(cys_row, :held(tomorrow))
  sample
}

// Returns the name of the rule that this edit breaks, if any. Pat is the product manager.
fn broken_rule(user_id: Str, make_edit: fn(edit State)) -> Text? {
  role = if user_id == "pat" { Role.manager } else { Role.customer }
  before = sample_state()
  var after = copy before, tx = saved_state.fake_tx(user_id, today, role.rank())
  make_edit(edit after)
  saved_state.run_rules(before, after, edit tx)
  tx.broken_rule.map(rule => "{rule.text()}")
}

test "only a manager can set someone else's name" {
  expect broken_rule(each("ann", "pat"), db => db.names.put("ann", "Ann")) is none
  expect broken_rule("bo", db => db.names.put("ann", "Ann"))
    == "only a manager can set someone else's name"
}

test "only a manager is behind an invitation, in their own name" {
  rule = "only a manager is behind an invitation, in their own name"
  expect broken_rule("pat", db => db.inviters.put(each("cy", "di"), "pat")) is none
  expect broken_rule("pat", db => db.inviters.remove("di")) is none
  expect broken_rule("pat", db => db.inviters.put("cy", "sam")) == rule
  expect broken_rule("ann", db => db.inviters.put("di", "ann")) == rule
  expect broken_rule("ann", db => db.inviters.remove("di")) == rule
}

test "nobody posts a request in another's name" {
  expect broken_rule("bo", db => post(edit db, "new", "bo")) is none
  expect broken_rule(each("bo", "pat"), db => post(edit db, "new", "ann"))
    == "nobody posts a request in another's name"
}

test "a title is one line that can be seen" {
  expect broken_rule("ann", db => reword(edit db, "open", each("\u{200b}", "Dark\nmode")))
    == "a title is one line that can be seen"
}

test "nobody changes another's vote" {
  vote = each(Vote.held(today), Vote.let_go)
  expect broken_rule("ann", db => cast(edit db, "open", "ann", vote)) is none
  expect broken_rule(each("bo", "pat", ""), db => db.votes.put(("open", each("ann", "cy")), vote))
    == "nobody changes another's vote"
}

test "a renewal is dated now" {
  vote = Vote.held(each(today - 1ms, today + 1ms))
  expect broken_rule("ann", db => db.votes.put(("open", "ann"), vote)) == "a renewal is dated now"
}

test "a request remembers everyone who voted" {
  expect broken_rule("ann", db => db.votes.remove(("open", "ann")))
    == "a request remembers everyone who voted"
}

test "votes only change while their request is open" {
  (id, voter_id) = (each("planned", "declined", "merged", "missing"), each("ann", "bo"))
  expect broken_rule(voter_id, db => db.votes.put((id, voter_id), each(:held(today), :let_go)))
    == "votes only change while their request is open"
}

test "only a manager decides on a request" {
  rule = "only a manager decides on a request"
  (status, id) = (each(Status.planned, Status.open), each("open", "new"))
  expect broken_rule("pat", db => decide(edit db, "open", status)) is none
  expect broken_rule("ann", db => decide(edit db, id, status)) == rule
  expect broken_rule("ann", db => decide(edit db, id, :planned, none)) == rule
}

test "a decision is in its maker's name, and dated now" {
  rule = "a decision is in its maker's name, and dated now"
  forged = each(
    Decision { ..pats_decision, manager_id: "sam" },
    Decision { ..pats_decision, made_at: today - 1ms },
  )

  expect broken_rule("pat", db => decide(edit db, "open", each(:open, :planned), forged)) == rule
  expect broken_rule("pat", db => decide(edit db, "open", :declined, none)) == rule
}

test "a new note is in its writer's name, and leaves the decision in its maker's" {
  by_pat = Rewrite { manager_id: "pat", made_at: today }
  rewritten = Decision { ..sams_decision, note: "Not yet.", rewrite: by_pat }
  expect broken_rule("pat", db => decide(edit db, "declined", :declined, rewritten)) is none

  forged = each(
    pats_decision,
    Decision { ..rewritten, made_at: today },
    Decision { ..rewritten, rewrite: none },
    Decision { ..rewritten, rewrite: Rewrite { ..by_pat, manager_id: "sam" } },
  )

  expect broken_rule("pat", db => decide(edit db, "declined", :declined, forged))
    == "a decision is in its maker's name, and dated now"
}

test "only a planned request is shipped, and it only goes back to planned" {
  rule = "only a planned request is shipped, and it only goes back to planned"
  expect broken_rule("pat", db => decide(edit db, "planned", :shipped)) is none
  expect broken_rule("pat", db => decide(edit db, "shipped", each(:planned, :shipped))) is none
  expect broken_rule("pat", db => decide(edit db, each("open", "declined"), :shipped)) == rule
  expect broken_rule("pat", db => decide(edit db, "shipped", each(:open, :declined))) == rule
}

test "a request's clock stops when it's planned, and stays there" {
  rule = "a request's clock stops when it's planned, and stays there"
  expect broken_rule("pat", db => db.requests.put("open", planned_at(long_ago))) == rule
  expect broken_rule("pat", db => db.requests.put("planned", planned_at(today))) == rule
}

test "the history only records today's votes" {
  rule = "the history only records today's votes"
  expect broken_rule("ann", db => db.history.put(("open", time.date(today), "ann"), :let_go))
    == rule
  yesterday = time.date(today - 24h)
  expect broken_rule("ann", db => db.history.put(("open", yesterday, "ann"), :held(long_ago)))
    == rule

  first_row = ("open", time.date(long_ago), "ann")
  expect broken_rule("ann", db => db.history.put(first_row, :let_go)) == rule
  expect broken_rule("ann", db => db.history.remove(first_row)) == rule
  expect broken_rule(each("bo", "cy"), db => db.history.remove(cys_row)) == rule

  broken = broken_rule("ann", db => {
    db.history.remove(first_row)
    cast(edit db, "open", "ann", :let_go)
  })

  expect broken == rule
}

test "each change to a vote is in the history" {
  (voter_id, vote) = (each("ann", "bo"), each(Vote.held(today), Vote.let_go))
  expect broken_rule(voter_id, db => db.votes.put(("open", voter_id), vote))
    == "each change to a vote is in the history"
}

test "a vote's latest change is the last in its history" {
  expect broken_rule("bo", db => cast(edit db, "backed", "bo", :let_go)) is none
  expect broken_rule("cy", db => cast(edit db, "backed", "cy", :let_go))
    == "a vote's latest change is the last in its history"

  broken = broken_rule("cy", db => {
    db.history.remove(cys_row)
    cast(edit db, "backed", "cy", :let_go)
  })

  expect broken is none
}

fn reword(edit db: State, id: Str, title: Str = "Light mode") {
  _ = db.requests.update(id, request => {
    request.wording.title = title
    request.revision += 1
  })
}

test "only its author rewords a request, before anyone else acts on it" {
  rule = "only its author rewords a request, before anyone else acts on it"
  expect broken_rule("ann", db => reword(edit db, "open")) is none
  expect broken_rule(each("bo", "pat"), db => reword(edit db, "open")) == rule
  id = each("backed", "discussed", "noted", "kept", "merged", "planned", "declined")
  expect broken_rule("ann", db => reword(edit db, id)) == rule
}

test "a request that others want isn't deleted unless it's declined or merged" {
  rule = "a request that others want isn't deleted unless it's declined or merged"
  (user_id, id) = (
    each("ann", "bo", "pat"),
    each("open", "backed", "discussed", "noted", "kept", "merged", "planned", "declined"),
  )
  broken = broken_rule(user_id, db => db.remove_request(id))
  expect if (user_id, id) is ("ann", "open") | ("pat", "declined" | "merged") {
    broken is none
  } else {
    broken == rule
  }
}

test "a request keeps its author and the time that it was posted" {
  rule = "a request keeps its author and the time that it was posted"
  expect broken_rule("bo", db => db.requests.put("backed", request_by("bo"))) == rule
  expect broken_rule("ann", db => post(edit db, "open", "ann")) == rule
  expect broken_rule("ann", db => db.requests.put("backdated", request_by("ann"))) == rule
}

test "each change to a request raises its revision" {
  noted = Request { ..request_by("ann"), decision: pats_decision, revision: each(0, 1) }
  expect broken_rule("pat", db => db.requests.put("open", noted))
    == "each change to a request raises its revision"
}

test "nobody puts words in another's mouth" {
  rule = "nobody puts words in another's mouth"
  expect broken_rule("ann", db => add_comment(edit db, "open", "ann")) is none
  forged = each(comment_by("bo"), comment_by("ann", is_from_manager: true), Comment {
    ..comment_by("ann"),
    posted_at: long_ago,
  })

  expect broken_rule("ann", db => db.comments.put(("open", "new"), forged)) == rule
  expect broken_rule("ann", db => db.comments.put(("discussed", "second"), comment_by("ann")))
    == rule
}

test "only its author or a manager deletes a comment" {
  expect broken_rule(each("bo", "pat"), db => db.comments.remove(("discussed", "second"))) is none
  expect broken_rule("ann", db => db.comments.remove(("discussed", "second")))
    == "only its author or a manager deletes a comment"
}

test "each new request or comment is counted" {
  broken = broken_rule("ann", db => {
    post(edit db, "new", "ann")
    match each(
      "two requests",
      "a request for a deleted one",
      "a request as a comment",
      "a comment",
    ) {
      "two requests" => post(edit db, "newer", "ann")
      "a request for a deleted one" => {
        db.remove_request("open")
        set_counts(edit db, "ann")
      }
      "a request as a comment" => set_counts(edit db, "ann", comments: 1)
      else => db.comments.put(("new", "first"), comment_by("ann"))
    }
  })

  expect broken == "each new request or comment is counted"
}

test "a count only goes up, on its own day and by its owner's doing" {
  rule = "a count only goes up, on its own day and by its owner's doing"
  expect broken_rule("di", db => set_counts(edit db, "di", requests: 24, comments: 5)) == rule
  expect broken_rule("di", db => set_counts(edit db, "di", requests: 25, comments: 4)) == rule
  expect broken_rule("di", db => db.post_counts.remove(("di", time.date(today)))) == rule
  expect broken_rule("pat", db => set_counts(edit db, "ann", requests: 1)) == rule
  expect broken_rule("ann", db => db.post_counts.put(("ann", time.date(tomorrow)), PostCounts {}))
    == rule
}

test "a customer posts at most 20 requests and 100 comments a day" {
  rule = "a customer posts at most 20 requests and 100 comments a day"
  expect broken_rule("ann", db => set_counts(edit db, "ann", requests: 20, comments: 100)) is none
  expect broken_rule("ann", db => set_counts(edit db, "ann", requests: 21)) == rule
  expect broken_rule("ann", db => set_counts(edit db, "ann", comments: 101)) == rule
  expect broken_rule("pat", db => set_counts(edit db, "pat", requests: 21, comments: 101)) is none
  expect broken_rule("di", db => set_counts(edit db, "di", requests: 25, comments: 6)) is none
  expect broken_rule("di", db => set_counts(edit db, "di", requests: 26, comments: 5)) == rule
}

// Merges "backed" into "open", as Pat would.
fn merge_as_pat(edit db: State) {
  db.merge(saved_state.fake_tx("pat", today, Role.manager.rank()), "backed", "open")
}

const pats_merge = Merge { kept_id: "open", manager_id: "pat", made_at: today }

fn set_merge(edit db: State, id: Str, merge: Merge?) {
  _ = db.requests.update(id, request => {
    request.merge = copy merge
    request.revision = 2
  })
}

test "only a manager merges, in their own name and dated now" {
  rule = "only a manager merges, in their own name and dated now"
  expect broken_rule("pat", db => merge_as_pat(edit db)) is none
  (user_id, forged) = each(
    ("ann", Merge { ..pats_merge, manager_id: "ann" }),
    ("pat", Merge { ..pats_merge, manager_id: "sam" }),
    ("pat", Merge { ..pats_merge, made_at: long_ago }),
  )

  expect broken_rule(user_id, db => set_merge(edit db, "backed", forged)) == rule
}

test "a merge is of two open requests, and leaves the rest of each as it was" {
  rule = "a merge is of two open requests, and leaves the rest of each as it was"
  tx = saved_state.fake_tx("pat", today, Role.manager.rank())
  closed = each("planned", "declined")
  expect broken_rule("pat", db => db.merge(tx, "open", "merged")) == rule
  expect broken_rule("pat", db => db.merge(tx, "open", closed)) == rule
  expect broken_rule("pat", db => db.merge(tx, closed, "open")) == rule
  expect broken_rule("pat", db => set_merge(edit db, each("backed", "open"), pats_merge)) == rule

  broken = broken_rule("pat", db => {
    merge_as_pat(edit db)
    decide(edit db, each("open", "backed"), :declined)
  })

  expect broken == rule
}

test "a merge gives each voter their fresher vote, and changes no other" {
  broken = broken_rule("pat", db => {
    merge_as_pat(edit db)
    match each("loses", "renews", "lets go", "adds", "a third request", "a third history") {
      "loses" => db.votes.remove(("open", "bo"))
      "renews" => cast(edit db, "open", "bo", :held(today))
      "lets go" => cast(edit db, "open", "ann", :let_go)
      "adds" => cast(edit db, "open", "pat", :held(today))
      "a third request" => cast(edit db, "discussed", "bo", :held(long_ago))
      else => db.history.remove(cys_row)
    }
  })

  expect broken == "a merge gives each voter their fresher vote, and changes no other"
}

test "a merged request only changes to lead to the last one kept" {
  rule = "a merged request only changes to lead to the last one kept"
  tx = saved_state.fake_tx("pat", today, Role.manager.rank())
  expect broken_rule("pat", db => db.merge(tx, "kept", "open")) is none
  expect broken_rule("pat", db => decide(edit db, "merged", :planned)) == rule
  expect broken_rule(
    "pat",
    db => set_merge(edit db, "merged", each(none, merged_into("open").merge)),
  ) == rule
}

test "nobody comments on a merged request" {
  expect broken_rule("ann", db => add_comment(edit db, "merged", "ann"))
    == "nobody comments on a merged request"
}

test "deleting a merged request changes no request that stays" {
  id = each("merged", "merged and declined")
  expect broken_rule("pat", db => db.remove_request(id)) is none

  broken = broken_rule("pat", db => {
    db.remove_request(id)
    match each("a request", "a vote", "the history", "a comment") {
      "a request" => decide(edit db, "kept", :declined)
      "a vote" => db.votes.remove(("backed", "bo"))
      "the history" => db.history.remove(cys_row)
      else => db.comments.remove(("discussed", "second"))
    }
  })

  expect broken == "deleting a merged request changes no request that stays"
}

test "a merged request leads to one that's on the board" {
  rule = "a merged request leads to one that's on the board"
  expect broken_rule("pat", db => db.remove_rows_of("declined")) == rule

  broken = broken_rule("pat", db => {
    db.merge(saved_state.fake_tx("pat", today, Role.manager.rank()), "kept", "open")
    db.requests.put("merged", merged_into("kept"))
  })

  expect broken == rule

  // Other rules refuse these in a change, but a release could still find them when it starts.
  var found = sample_state()
  found.requests.put("stray", merged_into(each("missing", "merged", "stray")))
  expect not merges_lead_to_the_board(State {}, found)
}

test "nobody turns another's reminders on or off" {
  expect broken_rule("ann", db => db.reminder_choices.put("ann", false)) is none
  expect broken_rule("pat", db => db.reminder_choices.put("ann", false))
    == "nobody turns another's reminders on or off"
}

test "a reminder waits thirty days, unless the last is dated over a day ahead" {
  rule = "a reminder waits thirty days, unless the last is dated over a day ahead"
  expect broken_rule("", db => db.reminded_at.put(each("ann", "cy", "fay"), today)) is none
  expect broken_rule("", db => db.reminded_at.put(each("bo", "ed"), today)) == rule
  expect broken_rule("", db => db.reminded_at.put("cy", long_ago)) == rule
  expect broken_rule("", db => db.reminded_at.remove("bo")) == rule
}

test "a request has its author's vote" {
  unbacked = Request { ..request_by("bo"), posted_at: today }
  broken = broken_rule("bo", db => {
    db.requests.put("new", unbacked)
    set_counts(edit db, "bo", requests: 1)
  })

  expect broken == "a request has its author's vote"

  // "A request remembers everyone who voted" would be the first rule to refuse this.
  before = sample_state()
  var after = copy before
  after.votes.remove(("backed", "ann"))
  expect not authors_have_votes(before, after)
}

test "votes, history and comments belong to a request" {
  expect broken_rule("ann", db => add_comment(edit db, "missing", "ann"))
    == "votes, history and comments belong to a request"

  // Other rules refuse these in a change, but a release could still find them when it starts.
  var found = State {}
  if each(true, false) {
    found.votes.put(("missing", "ann"), :let_go)
  } else {
    found.history.put(("missing", time.date(today), "ann"), :let_go)
  }

  expect not rows_have_requests(State {}, found)
}

test "a deleted request leaves nothing behind" {
  left = each("votes", "history", "comments")
  broken = broken_rule("ann", db => {
    db.requests.remove("open")
    if left != "votes" { _ = db.votes.remove_range(:under("open")) }
    if left != "history" { _ = db.history.remove_range(:under("open")) }
    if left != "comments" { _ = db.comments.remove_range(:under("open")) }
  })

  expect broken == "a deleted request leaves nothing behind"
}
