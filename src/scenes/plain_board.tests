// Plays generated steps on the server and on a plain model of NOTES.md, and compares the two after
// each one. The model counts in whole days, and calls none of the server's code.
import calls { Edit }
import random
import time
import server/scenarios { TestClient, day, kill, start, wait }
import ../../share/status { Status }
import ../../share/wording { Wording }
import ../board
import ../comments
import ../decisions
import ../helpers/accounts { invited, joined, signed_in }
import ../helpers/actions { posted, seen_by, subject_seen_by }
import ../main { play }
import ../merges
import ../requests
import ../state { Backing, Support }
import ../votes

with scenarios

// ## The model

type Person = ann | bo | pat  // Pat is the product manager.

type Act =
  | back
  | renew
  | let_go
  | comment
  | delete_comment
  | reword
  | delete
  | decide(Status, has_note: Bool)

// `renewed_on` is none for a vote that's let go. It's only earlier than `on` after a merge.
data VoteEvent { on: Int, voter: Person, renewed_on: Int? }

data PlainRequest {
  id: Text,
  title: Text,
  author: Person,
  events: List<VoteEvent>,
  commenters: List<Person> = [],  // one for each comment, oldest first
  status: Status = :open,
  has_note: Bool = false,
  frozen_on: Int? = none,
  merged_into: Text? = none,  // the one that the manager chose, even if that's merged since
  is_kept: Bool = false,
}

fn PlainRequest.latest(self, voter: Person, on: Int) -> VoteEvent? {
  @events.last_where(it => it.voter == voter and it.on <= on)
}

// None if they hadn't voted by then.
fn PlainRequest.points(self, voter: Person, on: Int) -> Int? {
  event = try @latest(voter, on)
  renewed_on = event.renewed_on else return 0
  max(0, 6 - (min(on, @frozen_on else on) - renewed_on) / 30)
}

fn PlainRequest.support(self, on: Int) -> Support {
  points = Person.all.filter_map(voter => @points(voter, on))
  Support { strength: points.sum(), backers: points.count(it => it > 0), ever_voted: points.size }
}

// What a reader sees beside a writer's comments.
fn PlainRequest.label(self, reader: Person, writer: Person, today: Int) -> Backing? {
  if @merged_into is not none or (reader != :pat and reader != writer) { return none }
  event = try @latest(writer, today)
  if event.renewed_on is none { return Backing.let_go }
  Backing.held(try @points(writer, today))
}

fn PlainRequest.allows(self, person: Person, act: Act, today: Int) -> Bool {
  if @merged_into is not none and act != :delete_comment {
    return act == :delete and person == :pat
  }

  is_open = @status == :open
  is_theirs_alone = is_open
    and person == @author
    and @events.all(it => it.voter == person)
    and @commenters.all(it => it == person)
    and not @has_note
    and not @is_kept
  match act {
    :back => is_open
    :renew => is_open and @latest(person, today)?.renewed_on is not none
    :let_go => is_open and @latest(person, today) is not none
    :comment => true
    :delete_comment => person == :pat or @commenters.last() == person
    :reword => is_theirs_alone
    :delete => is_theirs_alone or (person == :pat and @status == :declined)
    :decide(:planned, _) => person == :pat
    :decide(:shipped, _) => person == :pat and @status is :planned | :shipped
    :decide(:open | :declined, _) => person == :pat and @status != :shipped
  }
}

// ## Taking a step in both

table Pause      | days: Int {
  overnight      | 1
  nearly_a_month | 29
  a_month        | 30
  long           | 95
}

// `which` picks one of the requests.
type Step =
  | post(Person)
  | act(Person, Act, which: u8)
  | merge(Person, which: u8, into: u8)
  | pause(Pause)
  | restart

// The requests are oldest first.
type Game {
  clients: List<TestClient>,
  first_day: time.Date,
  requests: List<PlainRequest> = [],
  today: Int = 0,
}

fn Game.new() -> Game {
  Game {
    clients: [joined("ann"), joined("bo"), invited("pat", :manager).0],
    first_day: time.date(Clock.now()),
  }
}

fn Game.take_step(edit self, step: Step) {
  title: Text = "Export {@requests.size}"
  match step {
    :post(author) => @requests.push(PlainRequest {
      id: posted(@clients[Int(author)], title),
      title,
      author,
      events: [VoteEvent { on: @today, voter: author, renewed_on: @today }],
    })
    :act(person, act, which) => if not @requests.is_empty() {
      @act(person, act, Int(which) % @requests.size)
    }
    :merge(person, which, into) => if not @requests.is_empty() {
      @merge(person, Int(which) % @requests.size, Int(into) % @requests.size)
    }
    :pause(pause) => {
      wait(day * pause.days)
      @today += pause.days
      @clients = Person.all.map(person => signed_in(person.name))  // A sign-in only lasts a year.
    }
    :restart => {
      kill()
      start([])
    }
  }

  @compare_boards()
  @compare_own_votes()
  for request in @requests {
    @compare_links(request)
    @compare_labels(request)
    if request.merged_into is not none { continue }
    @compare_request(request)
    @compare_chart(request)
  }
}

// The request on the board that this one leads to, which may be itself.
fn Game.last_kept(self, id: Str) -> Text {
  request = @requests.first_where(it => it.id == id) else panic("it leads nowhere")
  if request.merged_into is some(next) { @last_kept(next) } else { id }
}

fn Game.merged_in(self, id: Str) -> List<PlainRequest> {
  @requests.filter(it => it.id != id and @last_kept(it.id) == id)
}

fn Game.on_board(self) -> List<PlainRequest> { @requests.filter(it => it.merged_into is none) }

fn Game.merge(edit self, person: Person, index: Int, kept_index: Int) {
  (client, today) = (@clients[Int(person)], @today)
  (request, kept) = (copy @requests[index], copy @requests[kept_index])
  preview = @clients[Int(Person.pat)].send(Server.merges.preview(request.id, kept.id))
  reply =
    client.post_call(Server.merges.merge(seen_by(client, request.id), seen_by(client, kept.id)))
  are_mergeable =
    index != kept_index and [request, kept].all(it => it.status == :open and it.merged_into is none)
  expect (preview is :possible(_)) == are_mergeable
  if person != :pat or not are_mergeable {
    expect 400 <= reply.status() < 500
    return
  }

  expect reply.status() == 200
  @requests[index].merged_into = kept.id
  @requests[kept_index].is_kept = true
  for voter in Person.all {
    theirs = [request, kept].filter_map(it => it.latest(voter, today))
    if theirs.is_empty() { continue }
    renewed_on = theirs.filter_map(it => it.renewed_on).max()
    @requests[kept_index].events.push(VoteEvent { on: today, voter, renewed_on })
  }

  expect preview is :possible(outcome)
    and (outcome.before, outcome.after)
      == (kept.support(today), @requests[kept_index].support(today))
}

fn Game.act(edit self, person: Person, act: Act, index: Int) {
  (client, id, today) = (@clients[Int(person)], copy @requests[index].id, @today)
  (seen, title) = (seen_by(client, id), copy @requests[index].title)
  new_title: Text = "{title}!"
  reply = match act {
    :back => client.post_call(Server.votes.back(seen))
    :renew => client.post_call(Server.votes.renew(id))
    :let_go => client.post_call(Server.votes.let_go(id))
    :comment => client.post_call(Server.comments.add(subject_seen_by(client, id), "Yes"))
    :delete_comment => {
      newest = copy (client.send(Server.comments.list(id, 1)).comments.last() else return)
      client.post_call(Server.comments.delete(id, newest.id))
    }
    :reword =>
      client.post_call(Server.requests.reword(id, Edit.of(titled(title), titled(new_title))))
    :delete => client.post_call(Server.requests.delete(seen))
    :decide(status, has_note) =>
      client.post_call(Server.decisions.decide(seen, status, if has_note { "Soon." } else { "" }))
  }

  // A 500 would mean that one of the store's rules had to stop it.
  if not @requests[index].allows(person, act, today) {
    expect 400 <= reply.status() < 500
    return
  }

  expect reply.status() == 200
  match act {
    :back | :renew =>
      @requests[index].events.push(VoteEvent { on: today, voter: person, renewed_on: today })
    :let_go =>
      @requests[index].events.push(VoteEvent { on: today, voter: person, renewed_on: none })
    :comment => @requests[index].commenters.push(person)
    :delete_comment => _ = @requests[index].commenters.pop()
    :reword => @requests[index].title = new_title
    :delete => @delete(index)
    :decide(status, has_note) => {
      edit request = @requests[index]
      request.status = status
      request.has_note = has_note
      request.frozen_on = if status is :planned | :shipped {
        request.frozen_on else today
      } else {
        none
      }
    }
  }
}

// Those that were merged into it go too, unless it's merged itself.
fn Game.delete(edit self, index: Int) {
  PlainRequest { id, merged_into, .. } = copy @requests[index]
  if merged_into is none {
    @requests = @requests.filter(it => @last_kept(it.id) != id)
    return
  }

  _ = @requests.remove(index)
  for edit other in @requests {
    if other.merged_into == id { other.merged_into = copy merged_into }
  }

  kept_ids = @requests.filter_map(it => copy it.merged_into)
  for edit other in @requests { other.is_kept = kept_ids.has(other.id) }
}

fn titled(title: Str) -> Wording { Wording { title, details: "" } }

// ## Comparing them

fn Game.compare_boards(self) {
  for status in Status.all {
    all = @on_board().filter(it => it.status == status).map(it => (copy it.id, it.support(@today)))
    by_strength = all.sorted_by(((_, it)) => (-it.strength, -it.ever_voted))
    by_voters = all.sorted_by(((_, it)) => (-it.ever_voted, -it.strength))
    for order in board.Order.all {
      expected = match order {
        :strongest => by_strength
        :most_voters => by_voters
        :newest => all.reversed()
      }

      page = @clients[0].send(Server.board.list(status, order, "", 1))
      expect page.listings.map(it => (copy it.version.id, it.standing.support))
        == expected[..min(20, all.size)]
      expect page.most_voters == (by_voters.first()?.1.ever_voted else 0)
    }
  }
}

fn Game.compare_own_votes(self) {
  for person in Person.all {
    expect @clients[Int(person)].send(Server.votes.mine())
        .map(it => (copy it.request_id, Int(it.points), copy it.merged_titles))
      == @on_board().filter_map(request => {
        voted_for = @merged_in(request.id).filter(it => it.latest(person, @today) is not none)
        some(
          (copy request.id, try request.points(person, @today), voted_for.map(it => copy it.title))
        )
      })
  }
}

fn Game.compare_links(self, request: PlainRequest) {
  shown = @clients[0].send(Server.requests.one(request.id))
  expect shown.wording.title == request.title
  expect shown.merge?.kept.id == request.merged_into.map(id => @last_kept(id))
  expect shown.merged_in.map(it => copy it.id) == @merged_in(request.id).map(it => copy it.id)
  if request.merged_into is none { return }
  for person in Person.all {
    expect @clients[Int(person)].send(Server.requests.one(request.id)).may_delete
      == request.allows(person, :delete, @today)
  }
}

fn Game.compare_labels(self, request: PlainRequest) {
  if request.commenters.is_empty() { return }
  for reader in Person.all {
    expect @clients[Int(reader)].send(Server.comments.list(request.id, 1)).comments
        .map(it => it.backing)
      == request.commenters.map(writer => request.label(reader, writer, @today))
  }
}

fn Game.compare_request(self, request: PlainRequest) {
  for person in Person.all {
    shown = @clients[Int(person)].send(Server.requests.one(request.id))
    expect shown.wording.title == request.title and shown.author == request.author.name
    expect shown.status == request.status and shown.support == request.support(@today)
    expect shown.may_reword == request.allows(person, :reword, @today)
    expect shown.may_delete == request.allows(person, :delete, @today)
  }

  voters = @clients[Int(Person.pat)].send(Server.decisions.voters(request.id))
  expect voters.map(it => "{it.name} {it.points}").sorted()
    == Person.all.filter_map(voter => some("{voter.name} {try request.points(voter, @today)}"))
}

fn Game.compare_chart(self, request: PlainRequest) {
  trend = @clients[0].send(Server.requests.trend(request.id))
  for sample in trend.past + trend.forecast {
    expect sample.support == request.support(@day_number(sample.day))
  }

  days = trend.past.map(sample => @day_number(sample.day))
  expect days.first() == request.events[0].on and days.last() == (request.frozen_on else @today)
  expect if request.frozen_on is none {
    trend.forecast.last()?.support.strength == 0
  } else {
    trend.forecast.is_empty()
  }
}

fn Game.day_number(self, date: time.Date) -> Int {
  Int(date.day_number()) - @first_day.day_number()
}

// ## The test

fn random_step(edit rng: random.Rng) -> Step {
  (person, which) = (Person.all[rng.below(3)], u8(rng.below(256)))
  match rng.below(29) {
    0 => :post(person)
    1..=4 => :act(person, :back, which)
    5..=6 => :act(person, :renew, which)
    7..=8 => :act(person, :let_go, which)
    9 => :act(person, :reword, which)
    10 => :act(person, :delete, which)
    11 => :act(person, :decide(Status.all[rng.below(4)], rng.below(2) == 0), which)
    12..=14 => :act(:pat, :decide(Status.all[rng.below(4)], rng.below(2) == 0), which)
    15..=18 => :pause(Pause.all[rng.below(4)])
    19..=20 => :act(person, :comment, which)
    21..=22 => :act(person, :delete_comment, which)
    23 => :post(person)
    24 => :merge(person, which, u8(rng.below(256)))
    25..=27 => :merge(:pat, which, u8(rng.below(256)))
    else => :restart
  }
}

test "the server agrees with a plain model, through months of votes, decisions and merges" {
  set_time_limit(5m)
  seed = each(0..16)  // Each game takes a few seconds. Raise this for a longer search.
  play(() => {
    var game = Game(), rng = random.new(seed)
    for author in [Person.ann, :bo, :ann, :pat] { game.take_step(:post(author)) }
    for _ in 0..75 { game.take_step(random_step(edit rng)) }
  })
}

// The games above seldom merge two requests that both have several votes.
test "it also agrees while requests with many votes are merged into one, and then deleted" {
  set_time_limit(5m)
  seed = each(0..8)
  play(() => {
    var game = Game(), rng = random.new(seed), left: List<u8> = [0, 1, 2, 3]
    for _ in left { game.take_step(:post(Person.all[rng.below(3)])) }
    for which in left {
      for writer in Person.all { game.take_step(:act(writer, :comment, which)) }
    }

    while left.size > 1 {
      for _ in 0..12 {
        (person, which) = (Person.all[rng.below(3)], left[rng.below(left.size)])
        game.take_step(match rng.below(6) {
          0..=2 => :act(person, :back, which)
          3..=4 => :act(person, :let_go, which)
          else => :pause(Pause.all[rng.below(4)])
        })
      }

      rng.shuffle(edit left)
      game.take_step(:merge(:pat, left.remove(0), left[0]))
    }

    expect game.on_board().size == 1
    game.take_step(:pause(:a_month))

    kept = u8(game.requests.find_where(it => it.merged_into is none) else panic("one is left"))
    for status in [Status.planned, :shipped, :planned, :declined][..seed % 5] {
      game.take_step(:act(:pat, :decide(status, false), kept))
    }

    while game.requests.size > 1 {
      which = rng.below(game.requests.size)
      if game.requests[which].merged_into is none { continue }
      for person in Person.all { game.take_step(:act(person, :delete, u8(which))) }
    }

    game.take_step(:pause(:a_month))
  })
}
