// Merging one request into another. It's the only time that a vote is saved by anyone but its
// owner.
part of state

// The two have to have passed `check_may_merge`.
pub fn State.merge(edit self, tx: Tx, id: Str, kept_id: Str) {
  (request, kept) = (@request(id), @request(kept_id))
  merge = Merge { kept_id, manager_id: tx.user_id, made_at: tx.now }
  @requests.put(id, Request { ..request, merge, revision: request.revision + 1 })
  @requests.put(kept_id, Request { ..kept, revision: kept.revision + 1 })
  @move_votes(time.date(tx.now), id, kept_id)
}

fn State.move_votes(edit self, today: time.Date, id: Str, kept_id: Str) {
  for ((_, voter_id), vote) in @votes.all().under(id).to_list() {
    @put_vote(today, kept_id, voter_id, vote.merged_with(@votes.get((kept_id, voter_id))))
  }
}
