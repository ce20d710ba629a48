// Saving a vote, along with its entry in the history.
part of state

// The voter is whoever made the change, so there's no way to name another.
pub fn State.save_vote(edit self, tx: Tx, request_id: Str, vote: Vote) {
  @put_vote(time.date(tx.now), request_id, tx.user_id, vote)
}

fn State.put_vote(edit self, today: time.Date, request_id: Str, voter_id: Str, vote: Vote) {
  @forget_after(today, request_id, voter_id)
  @votes.put((request_id, voter_id), vote)
  @history.put((request_id, today, voter_id), vote)
}

// If the clock has been set back, a vote's earlier changes may be filed under later days.
fn State.forget_after(edit self, today: time.Date, request_id: Str, voter_id: Str) {
  claim identical(self, State { ..old self, history: @history })
  claim every key: (Text, time.Date, Text) {
    @history.row(key)
      == if key.0 == request_id and key.1 > today and key.2 == voter_id {
        none
      } else {
        (old @history).row(key)
      }
  }

  spec before = @history
  keys = @history.all_with_key(it => it.vote, (request_id, voter_id)).keys()
  prove every key in keys { key.0 == request_id and key.2 == voter_id }
  prove every key: (Text, time.Date, Text) {
    if key.0 == request_id and key.2 == voter_id and @history.row(key) is not none { keys.has(key) }
  }

  for done, key in keys {
    invariant every it: (Text, time.Date, Text) {
      @history.row(it) == if keys[..done].has(it) and it.1 > today { none } else { before.row(it) }
    }

    if key.1 > today { @history.remove(key) }
  }
}
