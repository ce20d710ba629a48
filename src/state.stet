// What the server saves. Rows are held in memory, and each change is synced to a log on disk before
// the reply is sent.
//
// Only this module can reach the votes, so the code that reads or changes them is in its parts.
part access
part rules
part rules/account_rules
part rules/harms
part rules/links
part rules/merge_rules
part rules/posting_rules
part rules/request_rules
part rules/vote_rules
part score_spec
part state/by_phase
part state/daily_counts
part state/delete_request
part state/lookups
part state/save_merge
part state/save_vote
part state/scores
part state/trend
part state/weak_votes

import calls
import time
import unicode
import server/backend { Staff, User }
import server/members
import server/saved_state { Tx }
import server/store
import ../share/fading { Points, Vote }
import ../share/phase { Phase, phase_of }
import ../share/status { Status }
import ../share/wording {
  CommentText, Note, Title, Wording, has_no_direction_codes, is_one_visible_line, shows_something,
  without_direction_codes,
}
import ./roles { Role, is_manager }

pub type UserName = Text
  where not it.is_blank() and it.char_count() <= 100, "Enter a name of up to 100 characters."

pub data Decision { manager_id: Text, made_at: Moment, note: Note, rewrite: Rewrite? = none }

// Who last rewrote a decision's note, and when.
pub data Rewrite { manager_id: Text, made_at: Moment }

// Who merged a request into another, and when. If that one is merged too, `kept_id` moves on, so it
// always names a request that's on the board.
pub data Merge { kept_id: Text, manager_id: Text, made_at: Moment }

pub data Request {
  author_id: Text,
  wording: Wording,
  posted_at: Moment,
  status: Status = :open,
  decision: Decision? = none,  // the latest one

  // Planning a request stops its clock, and its votes are then counted as they were at this moment.
  frozen_at: Moment? = none,

  // This goes up with each change, so that nobody acts on a request that they haven't seen.
  revision: Int = 1,

  // A merge leaves `status` as it was, so ask `phase()` whether a request is open.
  merge: Merge? = none,
} where (frozen_at is not none) == status.is_frozen()

// The moment at which the request's votes are valued.
pub fn Request.clock(self, now: Moment) -> Moment {
  claim match @status {
    :open | :declined => result == now
    :planned | :shipped => @frozen_at == result
  }

  @frozen_at else now
}

fn Request.shows_a_note(self) -> Bool {
  @decision is some(decision) and shows_something(decision.note)
}

pub data RequestIndexes { status: store.Index<Text>, kept: store.Index<Text> }

pub RequestIndexes is store.Indexes<Text, Request> {
  fn add_keys(edit self, _id: Text, request: Request) {
    match request.merge {
      none => @status.add(request.status.name)
      some(merge) => @kept.add(merge.kept_id)
    }
  }
}

pub data VoteIndexes { voter: store.Index<Text> }

pub VoteIndexes is store.Indexes<(Text, Text), Vote> {
  fn add_keys(edit self, key: (Text, Text), _vote: Vote) { @voter.add(key.1) }
}

pub data HistoryIndexes { vote: store.Index<(Text, Text)> }

pub HistoryIndexes is store.Indexes<(Text, time.Date, Text), Vote> {
  fn add_keys(edit self, key: (Text, time.Date, Text), _vote: Vote) { @vote.add((key.0, key.2)) }
}

// `is_from_manager` goes by its author's role when they wrote it.
pub data Comment { author_id: Text, is_from_manager: Bool, posted_at: Moment, text: CommentText }

pub data CommentIndexes { author: store.Index<(Text, Text)> }

pub CommentIndexes is store.Indexes<(Text, Text), Comment> {
  fn add_keys(edit self, key: (Text, Text), comment: Comment) {
    @author.add((key.0, comment.author_id))
  }
}

// How much someone posted in a day, including what has since been deleted.
pub data PostCounts { requests: Size = 0, comments: Size = 0 }

pub data InviterIndexes { inviter: store.Index<Text> }

pub InviterIndexes is store.Indexes<Text, Text> {
  fn add_keys(edit self, _invitee_id: Text, inviter_id: Text) { @inviter.add(inviter_id) }
}

pub type State {
  // By user id. Others are shown these, and not email addresses.
  pub names: store.Table<Text, UserName> = store.Table(),

  // By the id of someone who was invited, the id of whoever last sent that invitation or changed
  // its role. The row stays once it's accepted. Earlier releases didn't save one.
  pub inviters: store.Table<Text, Text, store.InMemory, InviterIndexes> = store.Table(),

  // By id, which sorts by age. Read one with `request`, which mends an old title.
  pub requests: store.Table<Text, Request, store.InMemory, RequestIndexes> = store.Table(),

  // By request id and comment id.
  pub comments: store.Table<(Text, Text), Comment, store.InMemory, CommentIndexes> = store.Table(),

  // By request id and voter id, so nobody can have two votes for one request. It's private to this
  // module, since who voted for what is the board's main secret.
  votes: store.Table<(Text, Text), Vote, store.InMemory, VoteIndexes> = store.Table(),

  // Each vote as it was left on each day that it changed, by request id, day and voter id. Renewing
  // over and over therefore adds at most one row a day.
  history: store.Table<(Text, time.Date, Text), Vote, store.InMemory, HistoryIndexes> =
    store.Table(),

  // By user id and day in UTC. Each day keeps its row, since a clock that's set back returns to it.
  post_counts: store.Table<(Text, time.Date), PostCounts> = store.Table(),

  pub reminder_choices: store.Table<Text, Bool> = store.Table(),  // by user id
  pub reminded_at: store.Table<Text, Moment> = store.Table(),     // by user id
}

pub State is store.Tables

pub const database = saved_state.Database<State>.new()

// Users sign in with an email address that they've shown is theirs. Their session is in a cookie.
pub const store_options: saved_state.Options = saved_state.Options {
  members: members.Options {
    token_transport: :cookie,
    names: :confirmed_emails,

    // People come back every few months to renew, and should find themselves still signed in.
    lifetime: fading.day * 365,
    idle_timeout: fading.day * 210,
    top_role: Role.admin.rank(),  // So that an admin who leaves can be removed by another.
  },
}
