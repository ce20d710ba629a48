// What rules.stet asks of the daily counts. The limits are spelled out again here, so that a slip
// in state/daily_counts.stet can't pass.
part of state

fn check_posting(before: State, after: State, edit tx: Tx) {
  posts_are_counted =
    tx.keeps_rule("each new request or comment is counted", counts_new_posts(before, after, tx))
  proved require posts_are_counted

  counts_only_go_up = tx.keeps_rule(
    "a count only goes up, on its own day and by its owner's doing",
    only_raises_own_counts(before, after, tx),
  )
  proved require counts_only_go_up

  limits_are_kept = tx.keeps_rule(
    "a customer posts at most 20 requests and 100 comments a day",
    is_manager(tx.role) or stays_within_limits(before, after),
  )
  proved require limits_are_kept
}

fn counts_new_posts(before: State, after: State, tx: Tx) -> Bool {
  today = time.date(tx.now)
  (earlier, counts) = (before.posts_on(today, tx.user_id), after.posts_on(today, tx.user_id))
  adds_at_most(before.requests, after.requests, counts.requests - earlier.requests)
    and adds_at_most(before.comments, after.comments, counts.comments - earlier.comments)
}

// A change that both added and removed rows could hide the new ones from the table's size.
fn adds_at_most<K: store.SavedKey, V: Copy + Owned + Equal, By: store.Indexes<K, V>>(
  before: store.Table<K, V, store.InMemory, By>,
  after: store.Table<K, V, store.InMemory, By>,
  limit: Int,
) -> Bool {
  adds_none = after.all_changes(before, (_, old_row, _) => old_row is not none)
  removes_none = after.all_changes(before, (_, _, new_row) => new_row is not none)
  adds_none or (removes_none and after.size() - before.size() <= limit)
}

fn only_raises_own_counts(before: State, after: State, tx: Tx) -> Bool {
  after.post_counts.all_changes(before.post_counts, ((user_id, day), old_row, new_row) => {
    (earlier, some(counts)) = (old_row else PostCounts {}, new_row) else return false
    user_id == tx.user_id
      and day == time.date(tx.now)
      and counts.requests >= earlier.requests
      and counts.comments >= earlier.comments
  })
}

// A count may already be over its limit, if they were a manager earlier in the day.
fn stays_within_limits(before: State, after: State) -> Bool {
  after.post_counts.all_new_values(before.post_counts, it => it.requests, count => count <= 20)
    and after.post_counts.all_new_values(
      before.post_counts,
      it => it.comments,
      count => count <= 100,
    )
}
