// Merging one request into another. It's the only time that a vote is saved by anyone but its
// owner.
part of state

// The two have to have passed `check_may_merge`.
pub fn State.merge(edit self, tx: Tx, id: Str, kept_id: Str) {
  (request, kept) = (@request(id), @request(kept_id))
  merge = Merge { kept_id, manager_id: tx.user_id, made_at: tx.now }
  @lead_on(id, kept_id)
  @requests.put(id, Request { ..request, merge, revision: request.revision + 1 })
  @requests.put(kept_id, Request { ..kept, revision: kept.revision + 1 })
  @move_votes(time.date(tx.now), id, kept_id)
}

// The figures that a merge would give the kept request. They show how many people voted for both,
// so only a manager is told.
pub fn State.support_if_merged(
  self,
  _manager: Staff,
  id: Str,
  kept_id: Str,
  now: Moment,
) -> Support {
  var votes = Map<Text, Vote>()
  for row in @votes.all().under(kept_id) { votes[row.key().1] = row.value() }
  for row in @votes.all().under(id) {
    voter_id = row.key().1
    votes[voter_id] = row.value().merged_with(votes.get(voter_id))
  }

  tally(votes.values(), now)
}

// Has the requests that lead to one lead to the other.
fn State.lead_on(edit self, id: Str, kept_id: Str) {
  for merged_id in @merged_ids(id) {
    request = @requests.get(merged_id) else panic("the id came from the table")
    merge = request.merge.map(it => Merge { ..it, kept_id })
    @requests.put(merged_id, Request { ..request, merge, revision: request.revision + 1 })
  }
}

fn State.move_votes(edit self, today: time.Date, id: Str, kept_id: Str) {
  for ((_, voter_id), vote) in @votes.all().under(id).to_list() {
    @put_vote(today, kept_id, voter_id, vote.merged_with(@votes.get((kept_id, voter_id))))
  }
}
