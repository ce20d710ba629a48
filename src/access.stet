// Who may see and do what. Queries and mutations get their rows from these functions, and don't
// test the user themselves.
part of state

// ## Requests
// Everyone who is signed in may read every request.

pub fn State.request(self, id: Str) -> Request {
  @requests.get(id)
    else fail calls.not_found("That request isn't on the board. It may have been deleted.")
}

// Oldest first.
pub fn State.request_ids(self, status: Status) -> List<Text> {
  claim every id: Text { result.has(id) == @is_listed(id, status) }
  claim result.strictly_sorted((a, b) => a < b)

  @requests.all_with_key(it => it.status, status.name).keys()
}

// The requests that lead to this one, oldest first.
pub fn State.merged_ids(self, kept_id: Str) -> List<Text> {
  claim every id: Text {
    result.has(id) == (@requests.row(id)?.merge?.kept_id == kept_id)
  }

  claim if not result.is_empty() { @requests.row(result[0])?.merge?.kept_id == kept_id }

  @requests.all_with_key(it => it.kept, kept_id).keys()
}

// Each merged request's wording, with the id of the request that it leads to.
pub fn State.merged_wordings(self) -> List<(Text, Wording)> {
  @requests.all_by(it => it.kept).map(row => (row.walk_key(), row.value().wording))
}

// Returns why the user may not reword this request, or none if they may. The page asks this too, so
// it offers only what the server would allow.
pub fn State.why_not_reword(self, user: User, id: Str) -> Text? {
  request = @request(id)
  phase = request.phase()
  if phase == :merged { return merged_away }
  if request.author_id != user.id { return "Only its author can change a request." }
  if phase != :open {
    return "This request has been {phase.name}, so it can't be changed."
  }

  // One of the votes is its author's.
  if @votes.count_under(id) > 1 {
    return "Someone else has voted for this request, so it can't be changed."
  }

  if @has_others_comment(id, user.id) {
    return "Someone else has commented on this request, so it can't be changed."
  }

  if request.shows_a_note() {
    return "A product manager has left a note on this request, so it can't be changed."
  }

  if not @merged_ids(id).is_empty() {
    return "Another request has been merged into this one, so it can't be changed."
  }

  none
}

pub fn State.why_not_delete(self, user: User, id: Str) -> Text? {
  if is_manager(user.role) and @request(id).phase() is :declined | :merged { return none }
  @why_not_reword(user, id)
}

// ## Comments
// Everyone who is signed in may read every discussion, and add to it unless its request is merged.

// Oldest first.
pub fn State.comment_keys(self, request_id: Str) -> List<(Text, Text)> {
  @comments.keys_in(:under(request_id))
}

fn State.has_others_comment(self, request_id: Str, user_id: Str) -> Bool {
  claim result == any key: (Text, Text) {
    key.0 == request_id and @comments.row(key) is some(comment) and comment.author_id != user_id
  }

  // The index has their own comments together, so this skips them however many there are.
  own: (Text, Text) = (request_id, user_id)
  earlier = @comments.all_by(it => it.author).under(request_id).before(own).limit(1).keys()
  prove if earlier.size > 0 { earlier[0].0 == request_id }
  prove if earlier.size > 0 {
    @comments.row(earlier[0]) is some(it) and it.author_id != user_id
  }

  if not earlier.is_empty() { return true }

  later = @comments.all_by(it => it.author).under(request_id).after(own).limit(1).keys()
  prove if later.size > 0 { later[0].0 == request_id }
  prove if later.size > 0 {
    @comments.row(later[0]) is some(it) and it.author_id != user_id
  }

  not later.is_empty()
}

pub fn Comment.may_be_deleted_by(self, user: User) -> Bool {
  @author_id == user.id or is_manager(user.role)
}

// ## Daily limits
// Product managers have none, since they enter backlogs.

pub type PostKind = request | comment

pub spec fn State.may_post(self, tx: Tx, kind: PostKind) -> Bool {
  counts = @post_counts.row((tx.user_id, time.date(tx.now))) else return true
  is_manager(tx.role) or if kind == :request { counts.requests < 20 } else { counts.comments < 100 }
}

pub spec fn State.has_same_post_counts(self, other: State) -> Bool {
  identical(@post_counts, other.post_counts)
}

// Counts a post that this change is adding, or refuses it if it's one too many.
pub fn State.count_post(edit self, tx: Tx, kind: PostKind) {
  today = time.date(tx.now)
  var counts = @posts_on(today, tx.user_id)
  match kind {
    :request => counts.requests = one_more(tx, counts.requests, 20, "requests")
    :comment => counts.comments = one_more(tx, counts.comments, 100, "comments")
  }

  @post_counts.put((tx.user_id, today), counts)
}

fn one_more(tx: Tx, so_far: Size, limit: Int, noun: Str) -> Size {
  if so_far >= limit and not is_manager(tx.role) {
    fail calls.forbidden("You can post up to {limit} {noun} a day. Try again after midnight UTC.")
  }

  so_far + 1
}

// ## Votes
// A customer sees their own votes, and only the totals of the rest.

pub fn State.own_vote(self, user: User, request_id: Str) -> Vote? {
  @votes.get((request_id, user.id))
}

// Those that count, by request id.
pub fn State.own_votes(self, user: User) -> List<(Text, Vote)> { @counted_votes_of(user.id) }

pub fn State.own_merged_requests(self, user: User) -> List<(Text, Request)> {
  @merged_requests_of(user.id)
}

// How someone's vote for a request stands, in what it adds to the score. A held vote that has
// faded out is `held(0)`.
pub type Backing = held(Points) | let_go

// For the label on this person's comments. Everyone reads those, so a customer is only told of
// their own vote, and can't tell anyone else's from no vote at all.
pub fn State.backing(self, user: User, request_id: Str, voter_id: Str, now: Moment) -> Backing? {
  if voter_id != user.id and not is_manager(user.role) { return none }
  request = try @requests.get(request_id)
  vote = try @counted_vote(request_id, request, voter_id)
  if vote is :let_go { Backing.let_go } else { Backing.held(vote.points(request.clock(now))) }
}

// What a planned request would score if its freeze ended now. Only a manager can end one, so only
// they're told.
pub fn State.thawed_strength(self, user: User, request_id: Str, now: Moment) -> Int? {
  if not is_manager(user.role) or @request(request_id).status != :planned { return none }
  tally(@votes_for(request_id), now).strength
}

// By voter id. Only an export that refuses customers has a Staff to pass.
pub fn State.voters(self, _manager: Staff, request_id: Str) -> List<(Text, Vote)> {
  @counted_voters(request_id)
}

// ## Reminders

pub data WeakVote { title: Text, points: Int }

pub fn State.wants_reminders(self, user_id: Str) -> Bool {
  @reminder_choices.get(user_id) else true
}

// This takes anyone's id, so a claim in main.stet keeps it from every query and mutation.
pub fn State.votes_to_remind_of(self, user_id: Str, now: Moment) -> List<WeakVote> {
  var weak_votes = List<WeakVote>()
  if not @wants_reminders(user_id) { return weak_votes }
  for row in @votes.all_with_key(it => it.voter, user_id) {
    request = @requests.get(row.key().0) else panic("votes are deleted with their request")
    points = row.value().points(now)
    if request.phase() == :open and points is 1 | 2 {
      weak_votes.push(WeakVote { title: request.wording.shown_title(), points })
    }
  }

  weak_votes
}
