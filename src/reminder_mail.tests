import test_tabs { css }
import server/scenarios {
  Checkpoint, PeerResponse, checkpoint, day, kill, move_clock, set_peer, start, wait,
}
import ./decisions
import ./helpers/accounts { id_of, invited, joined, signed_in }
import ./helpers/actions { mark, merge_into, posted, vote_for }
import ./helpers/earlier_release { play_after_upgrade }
import ./helpers/readings { figures, titles }
import ./helpers/sample_merges { Duplicates, duplicates }
import ./main { play }
import ./people
import ./reminders
import ./votes

with scenarios

fn mail_to(name: Str, since: Checkpoint) -> List<Text> {
  since.outgoing_calls("MAIL {name}@example.com").map(call => copy call.body)
}

// Waits from this day until the last, and returns the days on which they're emailed. Each ends at
// 9:00. By day 185, a vote from day 0 has run out.
fn days_with_mail(name: Str, this_day: Int, last_day: Int = 185) -> List<Int> {
  var days = List<Int>()
  for today in this_day + 1..=last_day {
    since = checkpoint()
    wait(day, jumps: 4)
    for _ in mail_to(name, since) { days.push(today) }
  }

  days
}

test "one email lists a person's weak votes, and comes at most once in thirty days" {
  play(() => {
    (ann, bo) = (joined("ann"), joined("bo"))
    ids = ["Dark mode", "CSV export", "Renewed", "Dropped", "Planned"].map(
      title => posted(ann, title)
    )
    _ = posted(bo, "Fax support")
    since = checkpoint()
    wait(day * 119)
    expect mail_to("ann", since).is_empty()

    wait(day)
    ann.send(Server.votes.renew(ids[2]))
    ann.send(Server.votes.let_go(ids[3]))
    mark(signed_in("admin"), ids[4], :planned)
    wait(day * 2)
    [first] = mail_to("ann", since) else panic("there should be one email")
    expect first.lines().filter(line => line.starts_with("- "))
      == ["- Dark mode (2 points left)", "- CSV export (2 points left)"]
    expect first.contains("https://app.example/votes")

    kill()
    start([])
    wait(day * 27)
    expect mail_to("ann", since).size == 1

    // There's one more while they're worth a point, and none once they've faded out.
    wait(day * 70)
    expect mail_to("ann", since).size == 2
  })
}

test "after a merge, a reminder goes by the vote that was kept, and lists its request once" {
  play(() => {
    Duplicates { pat, csv, sheet, .. } = duplicates()
    since = checkpoint()
    merge_into(pat, sheet, csv)
    wait(day * 85 + 14h)  // It's now 23:00 on day 160.
    expect mail_to("cy", since).is_empty()
    wait(2h)
    [first] = mail_to("cy", since) else panic("there should be one email")
    expect first.lines().filter(line => line.starts_with("- "))
      == ["- Export to CSV (2 points left)"]
  })
}

test "there's no email for someone who has turned it off, or has been disabled" with test_tabs {
  play(() => {
    (ann, (bo, bo_id), cy) = (joined("ann"), invited("bo"), joined("cy"))
    for author in [ann, bo, cy] { _ = posted(author, "Dark mode") }
    tab = ann.open_tab("/account")
    tab.click("Email me before my votes fade out")
    tab.reload()
    expect not tab.is_checked("Email me before my votes fade out")
    tab.close()
    signed_in("admin").send(Server.people.set_disabled(bo_id, true))

    since = checkpoint()
    wait(day * 125)
    expect ["ann", "bo", "cy"].map(name => mail_to(name, since).size) == [0, 0, 1]
  })
}

test "a disabled person's vote goes on fading, and their reminders wait until they're enabled" {
  set_time_limit(5m)
  play(() => {
    (id, admin) = (posted(joined("ann"), "Dark mode"), signed_in("admin"))
    vote_for(joined("bo"), id)
    wait(day * 10)
    admin.send(Server.people.set_disabled(id_of(admin, "bo"), true))
    expect days_with_mail("bo", 10, last_day: 35).is_empty()
    expect figures(admin, id) == (10, 2)
    expect admin.send(Server.decisions.voters(id)).map(it => "{it.name} {it.points}").sorted()
      == ["ann 5", "bo 5"]
    expect days_with_mail("bo", 35, last_day: 140).is_empty()
    admin.send(Server.people.set_disabled(id_of(admin, "bo"), false))
    expect days_with_mail("bo", 140, last_day: 210) == [141, 172]
  })
}

test "someone who turns reminders on again is emailed that night" {
  set_time_limit(5m)
  play(() => {
    ann = joined("ann")
    (_, since) = (posted(ann, "Dark mode"), checkpoint())
    ann.send(Server.reminders.turn(false))
    wait(day * 160)
    ann.send(Server.reminders.turn(true))
    expect days_with_mail("ann", 160, last_day: 200) == [161]
    [only] = mail_to("ann", since) else panic("there should be one email")
    expect only.lines().has("- Dark mode (1 point left)")
  })
}

test "a declined request's votes fade with no reminder, until it's reopened" with test_tabs {
  set_time_limit(5m)
  play(() => {
    (ann, admin) = (joined("ann"), signed_in("admin"))
    (id, since) = (posted(ann, "Dark mode"), checkpoint())
    wait(day * 10)
    mark(admin, id, :declined)
    wait(day * 120)
    expect mail_to("ann", since).is_empty()
    tab = ann.open_tab("/requests/{id}")
    expect tab.is_visible("2 points") and tab.count(css("aside button")) == 0
    expect tab.is_visible("Voting is closed, and its votes go on fading.")
    tab.close()

    mark(admin, id, :open)
    expect days_with_mail("ann", 130, last_day: 200) == [131, 162]
  })
}

test "an old title can't add lines of its own to an email, though a screen is sent it as it is" {
  saved = ["\n\n", "\r", "\u{85}", "\u{2028}"].map(it => "Dark{it}mode")
  play_after_upgrade("Eve", saved, _ => {
    expect titles(signed_in("eve")) == saved
    since = checkpoint()
    wait(day * 122)
    [only] = mail_to("eve", since) else panic("there should be one email")
    expect only.lines().count(line => line == "- Dark mode (2 points left)") == 4
  })
}

test "an email that an outage delayed isn't followed by another within thirty days" {
  play(() => {
    _ = posted(joined("ann"), "Dark mode")
    since = checkpoint()
    wait(day * 120)
    set_peer("smtp", :down)
    wait(day * 3)
    set_peer("smtp", :ok)
    wait(day * 29)
    expect mail_to("ann", since).size == 1
  })
}

test "whenever the relay fails, each email comes as soon as it can, and never too soon" {
  set_time_limit(10m)
  (first_day, length, fault) =
    (each(120, 149), each(1, 3, 6), each(PeerResponse.down, PeerResponse.status(503)))
  play(() => {
    _ = posted(joined("ann"), "Dark mode")
    wait(day * 119)

    // Her vote is weak from day 120. A day's grace allows for the wait until midnight.
    var due = 120
    for today in 119..180 {
      since = checkpoint()
      if today == first_day { set_peer("smtp", fault, optional: true) }
      if today == first_day + length { set_peer("smtp", :ok) }
      wait(day)
      sent = mail_to("ann", since).size
      if first_day <= today < first_day + length {
        continue
      } else if sent == 0 {
        expect today <= due
      } else {
        expect sent == 1 and today >= due
        due = today + 30
      }
    }
  })
}

test "an address that the relay refuses is logged, and isn't tried every night" {
  play(() => {
    _ = posted(joined("ann"), "Dark mode")
    wait(day * 120)
    since = checkpoint()
    set_peer("smtp", :status(550))
    wait(day * 10)
    expect since.log_lines().count(line => line.contains("a reminder was refused")) == 1
    expect not since.was_logged("ann@example.com")
  })
}

// Sets the clock this far ahead for ten minutes.
fn run_fast(by: Duration) {
  move_clock(by)
  wait(10m)
  move_clock(-by)
}

test "after ten minutes of a fast clock, reminders come on the days that they would have" {
  set_time_limit(5m)
  play(() => {
    _ = posted(joined("ann"), "Dark mode")
    wait(day * 10)
    run_fast(day * each(150, 125))
    expect days_with_mail("ann", 10) == [121, 152]
  })
}

test "however far ahead the clock was, and whatever failed meanwhile, no warning is lost" {
  set_time_limit(10m)
  (days_ahead, relay, restarts) =
    (each(60, 111, 112, 169, 400), each(PeerResponse.ok, :down, :stall), each(false, true))
  play(() => {
    _ = posted(joined("ann"), "Dark mode")
    wait(day * 10)
    set_peer("smtp", relay, optional: true)
    run_fast(day * days_ahead)
    if restarts {
      kill()
      start([])
    }

    set_peer("smtp", :ok)
    wait(day * 108)

    // If the clock showed day 121, that night's round has been made, with or without an email.
    expect days_with_mail("ann", 118) == match (days_ahead, relay) {
      (111, :ok) => [152]
      (111, _) => [122, 153]
      else => [121, 152]
    }
  })
}

test "nor is one that an outage was already holding up when the clock jumped" {
  set_time_limit(5m)

  // The first email goes that morning, unless the jump makes the queue give up until midnight.
  (days_ahead, second_day) = each((2, 152), (20, 152), (150, 153))
  play(() => {
    _ = posted(joined("ann"), "Dark mode")
    wait(day * 120)
    set_peer("smtp", :down)
    wait(day)
    run_fast(day * days_ahead)
    set_peer("smtp", :ok)
    expect days_with_mail("ann", 121) == [122, second_day]
  })
}

test "a clock that's set back over midnight doesn't send that night's email twice" {
  play(() => {
    _ = posted(joined("ann"), "Dark mode")
    wait(day * 120)
    since = checkpoint()
    wait(15h + 5m)
    expect mail_to("ann", since).size == 1
    move_clock(-10m)
    wait(day)
    expect mail_to("ann", since).size == 1
  })
}
