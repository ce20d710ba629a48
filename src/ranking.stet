// Putting requests in order, by what their votes are worth now and by how many they ever had.
import ../share/status { Status }
import ./state { State, Support }

data Entry { id: Text, support: Support }

// `headcount_rank` is where the request would be if votes never faded. Ranks start at 1.
pub data Standing { id: Text, support: Support, rank: Int, headcount_rank: Int }

// The requests that have this status, strongest first.
pub fn standings(db: State, status: Status, now: Moment) -> List<Standing> {
  rank(db.request_ids(status).map(id => Entry { id, support: db.support(id, now) }))
}

// Each order settles its ties by the other, so a tie alone never makes the two ranks differ.
fn rank(oldest_first: [Entry]) -> List<Standing> {
  strongest = strongest_first(oldest_first)
  var headcount_ranks = Map<Text, Int>()
  for i, entry in strongest.sorted_by(entry => -entry.support.ever_voted) {
    headcount_ranks[entry.id] = i + 1
  }

  List.filled_by(strongest.size, i => {
    Entry { id, support } = strongest[i]
    headcount_rank = headcount_ranks.get(id) else panic("both orders have every request")
    Standing { id, support, rank: i + 1, headcount_rank }
  })
}

fn strongest_first(entries: [Entry]) -> List<Entry> {
  claim is_permutation(result, entries)
  claim every i in 1..result.size { result[i - 1].support.strength >= result[i].support.strength }

  entries.sorted_by(entry => (-entry.support.strength, -entry.support.ever_voted))
}
