// Putting requests in order, by what their votes are worth now and by how many they ever had.
import ../share/status { Status }
import ./state { State, Support }

data Entry { id: Text, support: Support }

// `headcount_rank` is where the request would be if votes never faded. Ranks start at 1.
pub data Standing { id: Text, support: Support, rank: Int, headcount_rank: Int }

// The requests that have this status, strongest first.
pub fn standings(db: State, status: Status, now: Moment) -> List<Standing> {
  claim every id: Text { result.any(it => it.id == id) == db.is_listed(id, status) }

  claim every it in result { db.has_support(it.id, now, it.support) }
  claim is_ranked(result) and result.size == db.request_ids(status).size

  rank(db.request_ids(status).map(id => Entry { id, support: db.support(id, now) }))
}

// The ranks count from 1, and each request is ahead of all that follow it.
spec fn is_ranked(standings: [Standing]) -> Bool {
  every j in 0..standings.size {
    standings[j].rank == j + 1 and every i in 0..j { is_ahead(standings[i], standings[j]) }
  }
}

// A tie goes to the one that more people ever voted for, and then to the older id.
pub spec fn is_ahead(a: Standing, b: Standing) -> Bool {
  if a.support.strength != b.support.strength { return a.support.strength > b.support.strength }
  if a.support.ever_voted != b.support.ever_voted {
    return a.support.ever_voted > b.support.ever_voted
  }

  a.id < b.id
}

// Each order settles its ties by the other, so a tie alone never makes the two ranks differ.
fn rank(oldest_first: [Entry]) -> List<Standing> {
  claim is_permutation(result.map(it => Entry { id: it.id, support: it.support }), oldest_first)
  claim if oldest_first.strictly_sorted((a, b) => a.id < b.id) { is_ranked(result) }

  strongest = strongest_first(oldest_first)
  var headcount_ranks = Map<Text, Int>()
  for i, entry in strongest.sorted_by(entry => -entry.support.ever_voted) {
    headcount_ranks[entry.id] = i + 1
  }

  List.filled_by(strongest.size, i => {
    Entry { id, support } = strongest[i]
    headcount_rank = headcount_ranks.get(id) else panic("both orders have every request")
    Standing { id, support, rank: i + 1, headcount_rank }
  })
}

fn strongest_first(entries: [Entry]) -> List<Entry> {
  claim is_permutation(result, entries)
  claim every i in 1..result.size { result[i - 1].support.strength >= result[i].support.strength }

  entries.sorted_by(entry => (-entry.support.strength, -entry.support.ever_voted))
}
