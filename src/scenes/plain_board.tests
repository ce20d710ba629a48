// Plays generated steps on the server and on a plain model of NOTES.md, and compares the two after
// each one. The model counts in whole days, and calls none of the server's code.
import calls { Edit }
import random
import time
import server/scenarios { TestClient, day, kill, start, wait }
import ../../share/status { Status }
import ../../share/wording { Wording }
import ../account { joined, signed_in }
import ../board
import ../comments { subject_seen_by }
import ../decisions
import ../main { play }
import ../people { invited }
import ../requests { posted, seen_by }
import ../state { Support }
import ../votes

with scenarios

// ## The model

type Person = ann | bo | pat  // Pat is the product manager.

type Act =
  | back
  | renew
  | let_go
  | comment
  | delete_comment
  | reword
  | delete
  | decide(Status, has_note: Bool)

data VoteEvent { on: Int, voter: Person, is_held: Bool }

data PlainRequest {
  id: Text,
  title: Text,
  author: Person,
  events: List<VoteEvent>,
  commenters: List<Person> = [],  // one for each comment, oldest first
  status: Status = :open,
  has_note: Bool = false,
  frozen_on: Int? = none,
}

fn PlainRequest.latest(self, voter: Person, on: Int) -> VoteEvent? {
  @events.last_where(it => it.voter == voter and it.on <= on)
}

// None if they hadn't voted by then.
fn PlainRequest.points(self, voter: Person, on: Int) -> Int? {
  event = try @latest(voter, on)
  age = min(on, @frozen_on else on) - event.on
  if event.is_held { max(0, 6 - age / 30) } else { 0 }
}

fn PlainRequest.support(self, on: Int) -> Support {
  points = Person.all.filter_map(voter => @points(voter, on))
  Support { strength: points.sum(), backers: points.count(it => it > 0), ever_voted: points.size }
}

fn PlainRequest.allows(self, person: Person, act: Act, today: Int) -> Bool {
  is_open = @status == :open
  is_theirs_alone = is_open
    and person == @author
    and @events.all(it => it.voter == person)
    and @commenters.all(it => it == person)
    and not @has_note
  match act {
    :back => is_open
    :renew => is_open and @latest(person, today)?.is_held == true
    :let_go => is_open and @latest(person, today) is not none
    :comment => true
    :delete_comment => person == :pat or @commenters.last() == person
    :reword => is_theirs_alone
    :delete => is_theirs_alone or (person == :pat and @status == :declined)
    :decide(:planned, _) => person == :pat
    :decide(:shipped, _) => person == :pat and @status is :planned | :shipped
    :decide(:open | :declined, _) => person == :pat and @status != :shipped
  }
}

// ## Taking a step in both

table Pause      | days: Int {
  overnight      | 1
  nearly_a_month | 29
  a_month        | 30
  long           | 95
}

// `which` picks one of the requests.
type Step = post(Person) | act(Person, Act, which: u8) | pause(Pause) | restart

// The requests are oldest first.
type Game {
  clients: List<TestClient>,
  first_day: time.Date,
  requests: List<PlainRequest> = [],
  today: Int = 0,
}

fn Game.new() -> Game {
  Game {
    clients: [joined("ann"), joined("bo"), invited("pat", :manager).0],
    first_day: time.date(Clock.now()),
  }
}

fn Game.take_step(edit self, step: Step) {
  match step {
    :post(author) => @requests.push(PlainRequest {
      id: posted(@clients[Int(author)], "Export"),
      title: "Export",
      author,
      events: [VoteEvent { on: @today, voter: author, is_held: true }],
    })
    :act(person, act, which) => if not @requests.is_empty() {
      @act(person, act, Int(which) % @requests.size)
    }
    :pause(pause) => {
      wait(day * pause.days)
      @today += pause.days
      @clients = Person.all.map(person => signed_in(person.name))  // A sign-in only lasts a year.
    }
    :restart => {
      kill()
      start([])
    }
  }

  @compare_boards()
  @compare_own_votes()
  for request in @requests {
    @compare_request(request)
    @compare_chart(request)
  }
}

fn Game.act(edit self, person: Person, act: Act, index: Int) {
  (client, id, today) = (@clients[Int(person)], copy @requests[index].id, @today)
  (seen, title) = (seen_by(client, id), copy @requests[index].title)
  new_title: Text = "{title}!"
  reply = match act {
    :back => client.post_call(Server.votes.back(seen))
    :renew => client.post_call(Server.votes.renew(id))
    :let_go => client.post_call(Server.votes.let_go(id))
    :comment => client.post_call(Server.comments.add(subject_seen_by(client, id), "Yes"))
    :delete_comment => {
      newest = copy (client.send(Server.comments.list(id, 1)).comments.last() else return)
      client.post_call(Server.comments.delete(id, newest.id))
    }
    :reword =>
      client.post_call(Server.requests.reword(id, Edit.of(titled(title), titled(new_title))))
    :delete => client.post_call(Server.requests.delete(seen))
    :decide(status, has_note) =>
      client.post_call(Server.decisions.decide(seen, status, if has_note { "Soon." } else { "" }))
  }

  // A 500 would mean that one of the store's rules had to stop it.
  if not @requests[index].allows(person, act, today) {
    expect 400 <= reply.status() < 500
    return
  }

  expect reply.status() == 200
  match act {
    :back | :renew | :let_go =>
      @requests[index].events.push(VoteEvent { on: today, voter: person, is_held: act != :let_go })
    :comment => @requests[index].commenters.push(person)
    :delete_comment => _ = @requests[index].commenters.pop()
    :reword => @requests[index].title = new_title
    :delete => _ = @requests.remove(index)
    :decide(status, has_note) => {
      edit request = @requests[index]
      request.status = status
      request.has_note = has_note
      request.frozen_on = if status is :planned | :shipped {
        request.frozen_on else today
      } else {
        none
      }
    }
  }
}

fn titled(title: Str) -> Wording { Wording { title, details: "" } }

// ## Comparing them

fn Game.compare_boards(self) {
  for status in Status.all {
    all = @requests.filter(it => it.status == status).map(it => (copy it.id, it.support(@today)))
    by_strength = all.sorted_by(((_, it)) => (-it.strength, -it.ever_voted))
    by_voters = all.sorted_by(((_, it)) => (-it.ever_voted, -it.strength))
    for order in board.Order.all {
      expected = match order {
        :strongest => by_strength
        :most_voters => by_voters
        :newest => all.reversed()
      }

      page = @clients[0].send(Server.board.list(status, order, "", 1))
      expect page.listings.map(it => (copy it.version.id, it.standing.support))
        == expected[..min(20, all.size)]
      expect page.most_voters == (by_voters.first()?.1.ever_voted else 0)
    }
  }
}

fn Game.compare_own_votes(self) {
  for person in Person.all {
    expect @clients[Int(person)].send(Server.votes.mine())
        .map(it => (copy it.request_id, Int(it.points)))
      == @requests.filter_map(it => some((copy it.id, try it.points(person, @today))))
  }
}

fn Game.compare_request(self, request: PlainRequest) {
  for person in Person.all {
    shown = @clients[Int(person)].send(Server.requests.one(request.id))
    expect shown.wording.title == request.title and shown.author == request.author.name
    expect shown.status == request.status and shown.support == request.support(@today)
    expect shown.may_reword == request.allows(person, :reword, @today)
    expect shown.may_delete == request.allows(person, :delete, @today)
  }

  voters = @clients[Int(Person.pat)].send(Server.decisions.voters(request.id))
  expect voters.map(it => "{it.name} {it.points}").sorted()
    == Person.all.filter_map(voter => some("{voter.name} {try request.points(voter, @today)}"))
}

fn Game.compare_chart(self, request: PlainRequest) {
  trend = @clients[0].send(Server.requests.trend(request.id))
  for sample in trend.past + trend.forecast {
    expect sample.support == request.support(@day_number(sample.day))
  }

  days = trend.past.map(sample => @day_number(sample.day))
  expect days.first() == request.events[0].on and days.last() == (request.frozen_on else @today)
  expect if request.frozen_on is none {
    trend.forecast.last()?.support.strength == 0
  } else {
    trend.forecast.is_empty()
  }
}

fn Game.day_number(self, date: time.Date) -> Int {
  Int(date.day_number()) - @first_day.day_number()
}

// ## The test

fn random_step(edit rng: random.Rng) -> Step {
  (person, which) = (Person.all[rng.below(3)], u8(rng.below(256)))
  match rng.below(24) {
    0 => :post(person)
    1..=4 => :act(person, :back, which)
    5..=6 => :act(person, :renew, which)
    7..=8 => :act(person, :let_go, which)
    9 => :act(person, :reword, which)
    10 => :act(person, :delete, which)
    11 => :act(person, :decide(Status.all[rng.below(4)], rng.below(2) == 0), which)
    12..=14 => :act(:pat, :decide(Status.all[rng.below(4)], rng.below(2) == 0), which)
    15..=18 => :pause(Pause.all[rng.below(4)])
    19..=20 => :act(person, :comment, which)
    21..=22 => :act(person, :delete_comment, which)
    else => :restart
  }
}

test "the server agrees with a plain model, through months of votes and decisions" {
  set_time_limit(5m)
  seed = each(0..16)  // Each game takes a few seconds. Raise this for a longer search.
  play(() => {
    var game = Game(), rng = random.new(seed)
    for author in [Person.ann, :bo] { game.take_step(:post(author)) }
    for _ in 0..60 { game.take_step(random_step(edit rng)) }
  })
}
