// Finding requests and comments. Everyone who is signed in may read them all.
part of state

// ## A request, and which title it has
// An earlier release saved titles that are now refused, with direction codes or line breaks in
// them. The table keeps those as they are, and they're only mended here.

// Use this one unless you have one of `saved_request`'s reasons. Its title is safe to show.
pub fn State.request(self, id: Str) -> Request {
  @find_request(id) else fail calls.not_found(not_on_the_board)
}

pub fn State.find_request(self, id: Str) -> Request? {
  var request = try @requests.get(id)
  request.wording.title = shown_title(request.wording)
  request
}

// Never show this one's title. It's for three jobs:
// - Code that has no use for the title, and needn't spend time on it.
// - A change that puts the row back, since the rules would take a mended title for a rewording.
// - Search and suggestions. They fold the text, which drops direction codes anyway, and they
//   mustn't match "Untitled", which isn't the author's word.
pub fn State.saved_request(self, id: Str) -> Request {
  @requests.get(id) else fail calls.not_found(not_on_the_board)
}

const not_on_the_board = "That request isn't on the board. It may have been deleted."

// A title is shown among our own words, which a direction code could turn backwards. This is only
// public for the claims about what's sent.
pub fn shown_title(saved: Wording) -> Title {
  claim has_no_direction_codes(result)
  claim if has_no_direction_codes(saved.title) { result == saved.title }

  Title.of(without_direction_codes(saved.title)) else "Untitled"
}

// A screen draws a line break as a space. In an email, it would let a title add lines of its own.
fn title_for_email(request: Request) -> Text { unicode.words(request.wording.title).join(" ") }

// ## Lists of requests

// Oldest first.
pub fn State.request_ids(self, status: Status) -> List<Text> {
  claim every id: Text { result.has(id) == @is_listed(id, status) }
  claim result.strictly_sorted((a, b) => a < b)

  @requests.all_with_key(it => it.status, status.name).keys()
}

// The requests that lead to this one, oldest first.
pub fn State.merged_ids(self, kept_id: Str) -> List<Text> {
  claim every id: Text {
    result.has(id) == (@requests.row(id)?.merge?.kept_id == kept_id)
  }

  claim if not result.is_empty() { @requests.row(result[0])?.merge?.kept_id == kept_id }

  @requests.all_with_key(it => it.kept, kept_id).keys()
}

// For search and suggestions, each merged request's saved wording, with the id of the request that
// it leads to.
pub fn State.merged_wordings(self) -> List<(Text, Wording)> {
  @requests.all_by(it => it.kept).map(row => (row.walk_key(), row.value().wording))
}

// ## Comments

// Oldest first.
pub fn State.comment_keys(self, request_id: Str) -> List<(Text, Text)> {
  @comments.keys_in(:under(request_id))
}

fn State.has_others_comment(self, request_id: Str, user_id: Str) -> Bool {
  claim result == any key: (Text, Text) {
    key.0 == request_id and @comments.row(key) is some(comment) and comment.author_id != user_id
  }

  // The index has their own comments together, so this skips them however many there are.
  own: (Text, Text) = (request_id, user_id)
  earlier = @comments.all_by(it => it.author).under(request_id).before(own).limit(1).keys()
  prove if earlier.size > 0 { earlier[0].0 == request_id }
  prove if earlier.size > 0 {
    @comments.row(earlier[0]) is some(it) and it.author_id != user_id
  }

  if not earlier.is_empty() { return true }

  later = @comments.all_by(it => it.author).under(request_id).after(own).limit(1).keys()
  prove if later.size > 0 { later[0].0 == request_id }
  prove if later.size > 0 {
    @comments.row(later[0]) is some(it) and it.author_id != user_id
  }

  not later.is_empty()
}
