// The discussion under a request.
import calls
import server/backend { Tx, User }
import ../share/wording { CommentText }
import ./account
import ./roles
import ./state { Comment, State }

pub data ShownComment {
  key id: Text,
  author: Text,
  is_from_manager: Bool,
  posted_at: Moment,
  text: Text,
  may_delete: Bool,
}

// Oldest first.
export query list(user: User, db: State, request_id: Text) -> List<ShownComment> {
  // However much anyone writes, the request's screen still loads.
  claim succeeds and result.size <= 50

  db.comments_on(request_id).map(((id, comment)) => ShownComment {
    id,
    author: account.name_of(db, comment.author_id),
    is_from_manager: comment.is_from_manager,
    posted_at: comment.posted_at,
    text: comment.text,
    may_delete: comment.may_be_deleted_by(user),
  })
}

export mutation add(user: User, edit db: State, edit tx: Tx, request_id: Text, text: CommentText) {
  _ = db.request(request_id)
  db.comments.insert((request_id, tx.new_id()), Comment {
    author_id: user.id,
    is_from_manager: roles.is_manager(user.role),
    posted_at: tx.now,
    text,
  })
}

// A comment never changes, so its id says all that the person saw.
export mutation delete(user: User, edit db: State, request_id: Text, id: Text) {
  comment = db.comments.get((request_id, id)) else return
  if not comment.may_be_deleted_by(user) { fail calls.forbidden("That isn't your comment.") }
  db.comments.remove((request_id, id))
}
