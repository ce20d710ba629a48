// Posting a request.
import server/backend { Tx, User }
import ../share/wording { Wording }
import ./state { Request, State }

// Posting a request also votes for it. Returns the new request's id.
export mutation post(user: User, edit db: State, edit tx: Tx, wording: Wording) -> Text {
  id = tx.new_id()
  db.requests.insert(id, Request { author_id: user.id, wording, posted_at: tx.now })
  db.save_vote(tx, id, :held(tx.now))
  id
}
