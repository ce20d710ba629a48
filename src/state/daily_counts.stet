// Counting what each person posts in a day, and refusing what's over the limit.
part of state

pub type PostKind = request | comment

pub spec fn State.may_post(self, tx: Tx, kind: PostKind) -> Bool {
  counts = @post_counts.row((tx.user_id, time.date(tx.now))) else return true
  is_manager(tx.role) or if kind == :request { counts.requests < 20 } else { counts.comments < 100 }
}

pub spec fn State.has_same_post_counts(self, other: State) -> Bool {
  identical(@post_counts, other.post_counts)
}

// Counts a post that this change is adding, or refuses it if it's one too many.
pub fn State.count_post(edit self, tx: Tx, kind: PostKind) {
  today = time.date(tx.now)
  var counts = @posts_on(today, tx.user_id)
  match kind {
    :request => counts.requests = one_more(tx, counts.requests, 20, "requests")
    :comment => counts.comments = one_more(tx, counts.comments, 100, "comments")
  }

  @post_counts.put((tx.user_id, today), counts)
}

fn one_more(tx: Tx, so_far: Size, limit: Int, noun: Str) -> Size {
  if so_far >= limit and has_daily_limits(tx) {
    fail calls.forbidden("You can post up to {limit} {noun} a day. Try again after midnight UTC.")
  }

  so_far + 1
}

fn State.posts_on(self, day: time.Date, user_id: Str) -> PostCounts {
  @post_counts.get((user_id, day)) else PostCounts {}
}
