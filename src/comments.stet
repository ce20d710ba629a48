// The discussion under a request.
import calls { Seen }
import server/backend { Now, Tx, User }
import ../share/wording { CommentText, Wording }
import ./account
import ./paging
import ./roles
import ./state { Backing, Comment, State, is_on_the_team, shown_title }

pub data ShownComment {
  key id: Text,
  author: Text,
  is_from_manager: Bool,
  backing: Backing?,
  posted_at: Moment,
  text: Text,
  may_delete: Bool,
}

pub data Thread { comments: List<ShownComment>, page: Size, page_count: Size }

const page_size = 50

// Oldest first. If there's no such page, this gives the nearest one.
export query list(user: User, now: Now, db: State, request_id: Text, page: Int) -> Thread {
  // However much anyone writes, the request's screen still loads.
  claim succeeds and result.comments.size <= 50

  // A manager is sent every label, and anyone else their own.
  claim succeeds and every it in result.comments {
    db.comments.row((request_id, it.id)) is some(comment)
      and if roles.is_manager(user.role) or comment.author_id == user.id {
        db.has_backing(request_id, comment.author_id, now, it.backing)
      }
  }

  // Commenting never shows a person's vote to another customer.
  claim succeeds and every it in result.comments {
    if it.backing is not none and not roles.is_manager(user.role) {
      db.comments.row((request_id, it.id))?.author_id == user.id
    }
  }

  keys = db.comment_keys(request_id)
  nearest = paging.nearest(page, keys.size, page_size)
  Thread {
    comments: keys[nearest.start..nearest.end].map(key => shown(user, now, db, key)),
    page: nearest.number,
    page_count: nearest.count,
  }
}

fn shown(user: User, now: Moment, db: State, key: (Text, Text)) -> ShownComment {
  comment = db.comments.get(key) else panic("the key came from the table")
  ShownComment {
    id: key.1,
    author: account.name_of(db, comment.author_id),
    is_from_manager: comment.is_from_manager,
    backing: db.backing(user, key.0, comment.author_id, now),
    posted_at: comment.posted_at,
    text: comment.text,
    may_delete: comment.may_be_deleted_by(user),
  }
}

// What a comment is written about. Unlike a request's Version, it outlasts a new status or note.
pub data Subject { request_id: Text, wording: Wording }

export mutation add(
  user: User,
  edit db: State,
  edit tx: Tx,
  seen: Seen<Subject>,
  text: CommentText,
) {
  claim succeeds
    == ((old db).requests.row(seen.value.request_id) is some(request)
      and shown_title(request.wording) == seen.value.wording.title
      and request.wording.details == seen.value.wording.details
      and not (old db).is_merged(seen.value.request_id)
      and (old db).may_post(tx, :comment))
  claim db.has_same_votes_as(old db)

  request_id = seen.value.request_id
  db.check_not_merged(request_id)
  seen.check_unchanged(
    Subject { request_id, wording: db.request(request_id).wording },
    message: "This request has been reworded. Read it again before you send your comment.",
  )

  db.count_post(tx, :comment)
  db.comments.insert((request_id, tx.new_id()), Comment {
    author_id: user.id,
    is_from_manager: is_on_the_team(user),
    posted_at: tx.now,
    text,
  })
}

// A comment never changes, so its id says all that the person saw.
export mutation delete(user: User, edit db: State, request_id: Text, id: Text) {
  comment = db.comments.get((request_id, id)) else return
  if not comment.may_be_deleted_by(user) { fail calls.forbidden("That isn't your comment.") }
  db.comments.remove((request_id, id))
}
