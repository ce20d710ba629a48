// Finding the requests that a new one may repeat, so that their votes aren't split.
import text_search
import ../share/status { Status }
import ./state { State }

pub data Lookalike { key id: Text, title: Text, status: Status }

const max_suggestions = 3

// Those that share the most words come first. Decided ones count too, since they have an answer.
export query to_title(db: State, title: Text) -> List<Lookalike> {
  wanted = keywords(title)
  if wanted.is_empty() { return [] }

  // A kept request is as close as the closest of its own title and those that were merged into it.
  var through_merges = Map<Text, Int>()
  for (kept_id, wording) in db.merged_wordings() {
    edit most = through_merges.get_or_insert(kept_id, 0)
    most = max(most, shared_words(wording.title, wanted))
  }

  var found = List<(Int, Text)>()
  for id in Status.all.flat_map(status => db.request_ids(status)) {
    saved = db.saved_request(id)
    shared = max(shared_words(saved.wording.title, wanted), through_merges.get(id) else 0)
    if shared > 0 { found.push((shared, id)) }
  }

  found.sort_by(((shared, _)) => -shared)
  found.truncate(max_suggestions)
  found.map(((_, id)) => {
    request = db.request(id)
    Lookalike { id, title: request.wording.title, status: request.status }
  })
}

fn shared_words(title: Str, wanted: Set<Text>) -> Int {
  keywords(title).count(word => wanted.has(word))
}

const filler: List<Text> = [
  "add", "allow", "and", "are", "can", "for", "from", "need", "please", "support", "that", "the",
  "with",
]

// The words that say what a title is about. A final "s" is dropped, so that a plural matches.
fn keywords(title: Str) -> Set<Text> {
  var spaced = text_search.fold(title), found = Set<Text>()
  for mark in ",.:;!?()/-\"“”".chars { spaced = spaced.replace("{mark}", " ") }
  for word in spaced.words() {
    if word.size >= 3 and not filler.has(word) { found.add(word.strip_suffix("s") else word) }
  }

  found
}
