// Who may see and do what. Queries and mutations ask these functions, and don't test the user
// themselves, except by taking `Staff` to refuse every customer.
part of state

// ## Roles and accounts

// Product managers and admins.
pub fn is_on_the_team(user: User) -> Bool { is_manager(user.role) }

pub fn may_give_roles(user: User) -> Bool { user.role >= Role.admin.rank() }

pub fn check_may_give_roles(staff: Staff) { roles.check_at_least(staff.role, :admin) }

pub fn check_may_invite(staff: Staff, role: Role) {
  if role is not :customer { check_may_give_roles(staff) }
}

// Staff can change those of a lower rank, and admins can also demote or disable each other. Nobody
// can change their own account, so an admin is always left. This is what the People screen offers,
// and `members.as_staff` is what enforces it.
pub fn may_change_account(staff: Staff, member: members.Member) -> Bool {
  member.role < staff.role
    or (member.role == staff.role and staff.role >= Role.admin.rank() and member.id != staff.id)
}

// ## Requests
// Everyone who is signed in may read every request.

// Returns why the user may not reword this request, or none if they may. The page asks this too, so
// it offers only what the server would allow.
pub fn State.why_not_reword(self, user: User, id: Str) -> Text? {
  request = @saved_request(id)
  phase = request.phase()
  if phase == :merged { return merged_away }
  if request.author_id != user.id { return "Only its author can change a request." }
  if phase != :open {
    return "This request has been {phase.name}, so it can't be changed."
  }

  // One of the votes is its author's.
  if @votes.count_under(id) > 1 {
    return "Someone else has voted for this request, so it can't be changed."
  }

  if @has_others_comment(id, user.id) {
    return "Someone else has commented on this request, so it can't be changed."
  }

  if request.shows_a_note() {
    return "A product manager has left a note on this request, so it can't be changed."
  }

  if not @merged_ids(id).is_empty() {
    return "Another request has been merged into this one, so it can't be changed."
  }

  none
}

pub fn State.why_not_delete(self, user: User, id: Str) -> Text? {
  if is_manager(user.role) and @saved_request(id).phase() is :declined | :merged { return none }
  @why_not_reword(user, id)
}

// ## Comments
// Everyone who is signed in may read every discussion, and add to it unless its request is merged.

pub fn Comment.may_be_deleted_by(self, user: User) -> Bool {
  @author_id == user.id or is_manager(user.role)
}

// ## Daily limits

// Product managers have none, since they enter backlogs.
fn has_daily_limits(tx: Tx) -> Bool { not is_manager(tx.role) }

// ## Votes
// A customer sees their own votes, and only the totals of the rest.

pub fn State.own_vote(self, user: User, request_id: Str) -> Vote? {
  @votes.get((request_id, user.id))
}

// Those that count, by request id.
pub fn State.own_votes(self, user: User) -> List<(Text, Vote)> { @counted_votes_of(user.id) }

pub fn State.own_merged_requests(self, user: User) -> List<(Text, Request)> {
  @merged_requests_of(user.id)
}

// How someone's vote for a request stands, in what it adds to the score. A held vote that has
// faded out is `held(0)`.
pub type Backing = held(Points) | let_go

// For the label on this person's comments. Everyone reads those, so a customer is only told of
// their own vote, and can't tell anyone else's from no vote at all.
pub fn State.backing(self, user: User, request_id: Str, voter_id: Str, now: Moment) -> Backing? {
  if voter_id != user.id and not is_manager(user.role) { return none }
  request = try @requests.get(request_id)
  vote = try @counted_vote(request_id, request, voter_id)
  if vote is :let_go { Backing.let_go } else { Backing.held(vote.points(request.clock(now))) }
}

// What a planned request would score if its freeze ended now. Only a manager can end one, so only
// they're told. A planned request can't be merged, so all of its votes count.
pub fn State.thawed_strength(self, user: User, request_id: Str, now: Moment) -> Int? {
  if not is_manager(user.role) or @saved_request(request_id).status != :planned { return none }
  tally(@votes_for(request_id), now).strength
}

// By voter id. Only an export that refuses customers has a Staff to pass.
pub fn State.voters(self, _manager: Staff, request_id: Str) -> List<(Text, Vote)> {
  @counted_voters(request_id)
}
