// Deleting a request, with all that belongs to it.
part of state

// The requests that were merged into it go too.
pub fn State.remove_request(edit self, id: Str) {
  var ids = @merged_ids(id)
  ids.push(id)
  @remove_requests(ids)
}

fn State.remove_requests(edit self, ids: [Text]) {
  claim @is_without(old self, ids)
  claim every id in ids {
    @votes.count_in(:under(id)) == 0
      and @history.count_in(:under(id)) == 0
      and @comments.count_in(:under(id)) == 0
  }

  spec before = self
  for done, id in ids {
    invariant @is_without(before, ids[..done])

    @remove_rows_of(id)
  }
}

// Whether this is the earlier board, less these requests and all that belongs to them.
spec fn State.is_without(self, before: State, ids: [Text]) -> Bool {
  identical(self, State {
    ..before,
    requests: @requests,
    comments: @comments,
    votes: @votes,
    history: @history,
  })
    and (every id: Text {
      @requests.row(id) == if ids.has(id) { none } else { before.requests.row(id) }
    })
    and (every key: (Text, Text) {
      @comments.row(key) == if ids.has(key.0) { none } else { before.comments.row(key) }
    })
    and (every key: (Text, Text) {
      @votes.row(key) == if ids.has(key.0) { none } else { before.votes.row(key) }
    })
    and (every key: (Text, time.Date, Text) {
      @history.row(key) == if ids.has(key.0) { none } else { before.history.row(key) }
    })
}

fn State.remove_rows_of(edit self, id: Str) {
  @requests.remove(id)
  _ = @comments.remove_range(:under(id))
  _ = @votes.remove_range(:under(id))
  _ = @history.remove_range(:under(id))
}
