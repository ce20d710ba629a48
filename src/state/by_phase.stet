// Applies share/phase.stet to the saved rows: what a request's phase refuses, and which votes
// count.
part of state

pub fn Request.phase(self) -> Phase {
  claim (result == :merged) == (@merge is not none)
  claim (result == :open) == (@merge is none and @status == :open)

  phase_of(@status, is_merged: @merge is not none)
}

pub fn State.is_merged(self, id: Str) -> Bool {
  // Other claims call this, so they wouldn't notice a mistake in it.
  claim result == (@requests.row(id)?.merge is not none)

  @requests.read(id, it => it.phase()) == Phase.merged
}

// A merged request is in none of the board's tabs.
pub spec fn State.is_listed(self, id: Str, status: Status) -> Bool {
  @requests.row(id) is some(request) and request.status == status and request.merge is none
}

// ## Refusals

const merged_away = "This request has been merged into another."

// This comes before any other refusal about a request.
pub fn State.check_not_merged(self, id: Str) {
  if @is_merged(id) { fail calls.invalid(merged_away) }
}

pub fn State.check_voting_is_open(self, id: Str) {
  @check_not_merged(id)
  phase = @saved_request(id).phase()
  if phase != :open {
    fail calls.invalid("This request has been {phase.name}, so voting is closed.")
  }
}

pub fn State.check_may_merge(self, id: Str, kept_id: Str) {
  claim succeeds == (id != kept_id and @is_listed(id, :open) and @is_listed(kept_id, :open))

  @check_not_merged(id)
  @check_not_merged(kept_id)
  if id == kept_id { fail calls.invalid("A request can't be merged into itself.") }
  check_is_open_to_merge(@request(id))
  check_is_open_to_merge(@request(kept_id))
}

fn check_is_open_to_merge(request: Request) {
  phase = request.phase()
  if phase != :open {
    fail calls.invalid(
      "“{request.wording.title}” has been {phase.name}, and only open requests can be merged."
    )
  }
}

// ## The votes that count
// A merged request's votes stay in the table, as a record of who had voted for it. These leave them
// out, so get votes from here for anything that's shown.

fn State.counted_votes(self, id: Str, request: Request) -> List<Vote> {
  if request.phase().is_on_board() { @votes_for(id) } else { [] }
}

fn State.counted_vote(self, id: Str, request: Request, voter_id: Str) -> Vote? {
  if request.phase().is_on_board() { @votes.get((id, voter_id)) } else { none }
}

// By voter id.
fn State.counted_voters(self, id: Str) -> List<(Text, Vote)> {
  if @is_merged(id) { return [] }
  @votes.all().under(id).map(row => (row.key().1, row.value()))
}

// By request id.
fn State.counted_votes_of(self, voter_id: Str) -> List<(Text, Vote)> {
  claim every (id, vote) in result { @saved_vote(id, voter_id) == vote and not @is_merged(id) }
  claim every id: Text {
    if @saved_vote(id, voter_id) is some(vote) and not @is_merged(id) { result.has((id, vote)) }
  }

  @votes_of(voter_id).filter(it => not @is_merged(it.0))
}

// The merged requests that they had voted for, oldest first, each after the id that it leads to.
fn State.merged_requests_of(self, voter_id: Str) -> List<(Text, Request)> {
  var found = List<(Text, Request)>()
  for row in @votes.all_with_key(it => it.voter, voter_id) {
    id = row.key().0
    if @is_merged(id) and @find_request(id) is some(request) and request.merge is some(merge) {
      found.push((merge.kept_id, request))
    }
  }

  found
}

// ## The saved votes, whether or not they count

fn State.votes_for(self, request_id: Str) -> List<Vote> {
  claim result == @saved_votes(request_id)

  spec rows = @vote_rows(request_id)
  var found = List<Vote>()
  for row in @votes.all().under(request_id) {
    invariant found.size <= rows.size
    invariant every i in 0..rows.size { _rest.rows_left().has(rows[i].0) == (i >= found.size) }
    invariant every i in 0..found.size { found[i] == rows[i].1 }

    prove rows.has((row.key(), row.value()))
    prove found.size < rows.size
    prove rows[found.size].0 == row.key()
    found.push(row.value())
  }

  found
}

// By request id.
fn State.votes_of(self, voter_id: Str) -> List<(Text, Vote)> {
  claim every (id, vote) in result { @saved_vote(id, voter_id) == vote }
  claim every id: Text {
    if @saved_vote(id, voter_id) is some(vote) { result.has((id, vote)) }
  }

  @votes.all_with_key(it => it.voter, voter_id).map(row => (row.key().0, row.value()))
}
