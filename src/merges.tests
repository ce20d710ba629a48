import calls { Edit }
import server/scenarios { TestClient, day, kill, move_clock, start, wait }
import ../share/status { Status }
import ../share/wording { Wording }
import ./board
import ./comments { Subject }
import ./decisions
import ./helpers/accounts { invited, joined, signed_in }
import ./helpers/actions {
  comment_on, delete_request, mark, merge_into, merged_away, posted, reword, seen_by, vote_for,
}
import ./helpers/races { race, race_against }
import ./helpers/readings { figures, listings, titles }
import ./helpers/sample_merges { Duplicates, chain, duplicates }
import ./main { play }
import ./requests
import ./similar
import ./votes

with scenarios

// The same for each day of its chart.
fn chart(reader: TestClient, id: Str) -> List<(Int, Int)> {
  reader.send(Server.requests.trend(id)).past
    .map(it => (it.support.strength, it.support.ever_voted))
}

test "a merge counts each voter once, and their votes go on fading from their own dates" {
  play(() => {
    Duplicates { ann, pat, csv, sheet, .. } = duplicates()
    expect figures(ann, csv) == (8, 2) and figures(ann, sheet) == (15, 3)
    (id, kept, day_74) = each((copy sheet, copy csv, (8, 2)), (copy csv, copy sheet, (15, 3)))
    (was, earlier_days) = (ann.send(Server.requests.one(kept)), chart(ann, kept))
    merge_into(pat, id, kept)
    expect figures(ann, kept) == (19, 4)
    now = ann.send(Server.requests.one(kept))
    expect (now.wording, now.author, now.posted_at) == (was.wording, was.author, was.posted_at)

    for (days, points) in [(20, 18), (10, 15)] {
      wait(day * days)
      expect figures(ann, kept) == (points, 4)
    }

    (days, merge_day) = (chart(ann, kept), earlier_days.size - 1)
    expect days[..merge_day] == earlier_days[..merge_day]
    expect days[merge_day - 1] == day_74 and days[merge_day] == (19, 4)
    wait(day * 80)
    expect figures(ann, kept) == (6, 4)
  })
}

test "after a restart, a merged request is still off the board and found through the kept one" {
  play(() => {
    Duplicates { ann, pat, csv, sheet, .. } = duplicates()
    merge_into(pat, sheet, csv)
    kill()
    start([])
    expect ann.send(Server.board.counts())
      == [(:open, 1), (:planned, 0), (:shipped, 0), (:declined, 0)]
    expect listings(ann).map(it => (copy it.title, it.standing.support.strength))
      == [("Export to CSV", 19)]
    expect titles(ann, search: "spreadsheet") == ["Export to CSV"]
    expect ann.send(Server.similar.to_title("Export a spreadsheet")).map(it => copy it.id) == [csv]
  })
}

test "a vote is only let go after a merge if its owner had let go of all of theirs" {
  play(() => {
    [ann, bo, cy, di, ed, fay] =
      ["ann", "bo", "cy", "di", "ed", "fay"].map(name => joined(name)) else panic("there are six")
    (k, d) = (posted(ann, "K"), posted(bo, "D"))
    for voter in [cy, di, ed] { vote_for(voter, k) }
    for voter in [cy, di, ed, fay] { vote_for(voter, d) }
    wait(day * 35)
    cy.send(Server.votes.renew(k))
    for voter in [cy, ed] { voter.send(Server.votes.let_go(k)) }
    for voter in [di, ed, fay] { voter.send(Server.votes.let_go(d)) }
    wait(day * 30)
    admin = signed_in("admin")
    merge_into(admin, d, k)
    expect figures(ann, k) == (16, 6)
    expect admin.send(Server.decisions.voters(k)).map(it => "{it.name} {it.points}").sorted()
      == ["ann 4", "bo 4", "cy 4", "di 4", "ed 0", "fay 0"]

    expect ed.send(Server.votes.renew(k)) fails e and e.message.starts_with("You've let go")
    vote_for(ed, k)
    expect figures(ann, k) == (22, 6)
    bo.send(Server.votes.renew(k))
    expect figures(ann, k) == (24, 6)
  })
}

test "a merge after the clock is set back leaves no later day in the chart to undo it" {
  play(() => {
    (ann, bo) = (joined("ann"), joined("bo"))
    (kept, id) = (posted(ann, "Export"), posted(bo, "Download"))
    vote_for(ann, id)
    wait(day * 2)
    ann.send(Server.votes.let_go(kept))
    move_clock(-day)
    merge_into(signed_in("admin"), id, kept)
    wait(day * 3)
    expect chart(ann, kept) == [(6, 1), (12, 2), (12, 2), (12, 2), (12, 2)]
  })
}

// Checks that neither request is any different afterwards.
fn expect_refusal(user: TestClient, duplicate: Seen<Version>, kept: Seen<Version>, reason: Str) {
  ids = [copy duplicate.value.id, copy kept.value.id]
  before = ids.map(id => user.send(Server.requests.one(id)))
  expect user.send(Server.merges.merge(duplicate, kept)) fails e
    and (e.message == reason or e.code == reason or e.kind.name == reason)
  expect ids.map(id => user.send(Server.requests.one(id))) == before
}

fn expect_refusal_both_ways(user: TestClient, a: Seen<Version>, b: Seen<Version>, reason: Str) {
  expect_refusal(user, a, b, reason)
  expect_refusal(user, b, a, reason)
}

test "only a manager merges, and only two different requests that are open and unmerged" {
  play(() => {
    (ann, admin) = (joined("ann"), signed_in("admin"))
    (id, other) = (posted(ann, "Export"), posted(ann, "Download"))
    seen = seen_by(ann, id)
    expect_refusal_both_ways(ann, seen, seen_by(ann, other), "forbidden")
    expect_refusal(admin, seen, seen, "A request can't be merged into itself.")
    for status in [Status.declined, :planned, :shipped] {
      mark(admin, other, status)
      reason = "“Download” has been {status.name}, and only open requests can be merged."
      expect_refusal_both_ways(admin, seen, seen_by(admin, other), reason)
    }

    merge_into(admin, id, posted(ann, "Save"))
    for second in [id, other, posted(ann, "Print")] {
      expect_refusal_both_ways(admin, seen_by(admin, id), seen_by(admin, second), merged_away)
    }
  })
}

test "a merge is refused if either request has changed since it was seen, except by a vote" {
  play(() => {
    (ann, admin) = (joined("ann"), signed_in("admin"))
    (id, other) = (posted(ann, "Export"), posted(ann, "Download"))
    (seen, stale) = (seen_by(admin, id), seen_by(admin, other))
    if each(true, false) {
      reword(ann, other, "Download", details: "Music")
    } else {
      merge_into(admin, posted(ann, "Save"), other)
    }

    expect_refusal_both_ways(admin, seen, stale, "changed_elsewhere")

    current = seen_by(admin, other)
    vote_for(joined("bo"), id)
    vote_for(joined("cy"), other)
    admin.send(Server.merges.merge(seen, current))
    expect figures(ann, other) == (18, 3)
  })
}

test "when two managers merge a pair in opposite directions at once, just one succeeds" {
  play(() => {
    (admin, (pat, _)) = (signed_in("admin"), invited("pat", :manager))
    ids = [posted(joined("ann"), "A"), posted(joined("bo"), "B")]
    seen = ids.map(id => seen_by(pat, id))
    first = each(0, 1)
    replies = race([
      admin.new_call(Server.merges.merge(seen[first], seen[1 - first])),
      pat.new_call(Server.merges.merge(seen[1 - first], seen[first])),
    ])

    expect replies.map(reply => reply.status() / 100).sorted() == [2, 4]
    kept = ids[if replies[0].status() == 200 { 1 - first } else { first }]
    expect listings(pat).map(it => (copy it.version.id, it.standing.support.strength))
      == [(kept, 12)]
  })
}

test "a merge that's sent again happens once and is reported as done, even after a restart" {
  play(() => {
    (ann, admin) = (joined("ann"), signed_in("admin"))
    (id, kept) = (posted(joined("bo"), "Download"), posted(ann, "Export"))
    call = Server.merges.merge(seen_by(admin, id), seen_by(admin, kept))
    same_call = admin.with_header("idempotency-key", "first-merge")
    same_call.send(call)
    after_one = ann.send(Server.requests.one(kept))
    kill()
    start([])
    same_call.send(call)
    expect ann.send(Server.requests.one(kept)) == after_one and figures(ann, kept) == (12, 2)
  })
}

test "every request in a chain of merges leads to the last one kept, and is deleted with it" {
  play(() => {
    (a, b, c) = chain()
    (ann, admin) = (signed_in("ann"), signed_in("admin"))
    expect figures(ann, c) == (9, 3)
    ann.send(Server.votes.renew(c))
    expect figures(ann, c) == (15, 3)
    merges = [a, b].filter_map(id => ann.send(Server.requests.one(id)).merge)
    expect merges.map(it => "{it.manager} {it.kept.title}") == ["pat Cherries", "Admin Cherries"]
    expect ann.send(Server.requests.one(c)).merged_in.map(it => copy it.id) == [a, b]

    other = posted(ann, "Dates")
    mark(admin, c, :declined)
    delete_request(admin, c)
    for id in [a, b, c] {
      expect ann.send(Server.requests.one(id)) fails e and e.kind is :not_found
    }

    expect ann.send(Server.votes.mine()).map(it => copy it.request_id) == [other]
  })
}

test "that a request has been merged is the first reason for refusing anything there" {
  play(() => {
    Duplicates { ann, bo, di, pat, csv, sheet, .. } = duplicates()
    (stale, was) = (seen_by(di, sheet), di.send(Server.requests.one(sheet)).wording)
    unseen = Wording { title: "\u{200b}", details: "" }
    merge_into(pat, sheet, csv)
    for seen in [stale, seen_by(di, sheet)] {
      for user in [ann, bo, di, pat] {
        for call in [
          Server.votes.back(seen),
          Server.votes.renew(sheet),
          Server.votes.let_go(sheet),
          Server.comments.add(Seen.of(Subject { request_id: sheet, wording: was }), "Yes"),
          Server.comments.add(Seen.of(Subject { request_id: sheet, wording: unseen }), "Yes"),
        ] {
          expect user.send(call) fails e and e.message == merged_away
        }

        expect user.send(Server.requests.reword(sheet, Edit.of(was, unseen))) fails e
          and e.message == merged_away
      }

      for customer in [ann, bo, di] {
        expect customer.send(Server.requests.delete(seen)) fails e and e.message == merged_away
      }

      for status in Status.all {
        expect pat.send(Server.decisions.decide(seen, status, "")) fails e
          and e.message == merged_away
      }
    }

    expect pat.send(Server.requests.delete(stale)) fails e and e.code == "changed_elsewhere"
    expect figures(ann, csv) == (19, 4)
  })
}

test "a merged request keeps its comments until they're deleted, and has no figures" {
  play(() => {
    Duplicates { ann, di, pat, csv, sheet, .. } = duplicates()
    for text in ["For Excel.", "Or Numbers."] { comment_on(di, sheet, text) }
    merge_into(pat, sheet, csv)
    expect figures(pat, sheet) == (0, 0) and chart(pat, sheet).is_empty()
    expect pat.send(Server.decisions.voters(sheet)).is_empty()
    expect ann.send(Server.comments.list(csv, 1)).comments.is_empty()

    [first, second] = ann.send(Server.comments.list(sheet, 1)).comments else panic("both stay")
    expect ann.send(Server.comments.delete(sheet, first.id)) fails e and e.kind is :forbidden
    di.send(Server.comments.delete(sheet, first.id))
    pat.send(Server.comments.delete(sheet, second.id))
    expect ann.send(Server.comments.list(sheet, 1)).comments.is_empty()
  })
}

test "when votes race with a merge, the kept request has just those that were accepted" {
  play(() => {
    (ann, admin) = (joined("ann"), signed_in("admin"))
    (id, kept) = (posted(ann, "Download"), posted(ann, "Export"))
    (seen, seen_kept) = (seen_by(admin, id), seen_by(admin, kept))
    backings = ["bo", "cy", "di"].map(name => joined(name).new_call(Server.votes.back(seen)))
    (merging, replies) =
      race_against(admin.new_call(Server.merges.merge(seen, seen_kept)), backings)
    expect merging.status() == 200
    voters = 1 + replies.count(reply => reply.status() == 200)
    expect figures(ann, kept) == (6 * voters, voters)
  })
}

test "a crash or a failing disk leaves a merge either whole or not made" {
  play(() => {
    (ann, admin) = (joined("ann"), signed_in("admin"))
    (id, kept) = (posted(joined("bo"), "Download"), posted(ann, "Export"))
    call = Server.merges.merge(seen_by(admin, id), seen_by(admin, kept))
    is_unconfirmed = simulate(() => admin.send(call) fails _)
    is_merged = ann.send(Server.requests.one(id)).merge is not none
    expect is_merged or is_unconfirmed
    expect figures(ann, kept) == if is_merged { (12, 2) } else { (6, 1) }
  })
}
