// Takes each request's id, strength and headcount, and gives its id and its two ranks.
fn ranks(requests: [(Str, Int, Int)]) -> List<Text> {
  entries = requests.map(((id, strength, ever_voted)) => {
    Entry { id, support: Support { strength, backers: 0, ever_voted } }
  })

  rank(entries).map(it => "{it.id} {it.rank} {it.headcount_rank}")
}

test "a few fresh votes outrank many faded ones" {
  expect ranks([("old", 9, 40), ("middling", 10, 5), ("fresh", 12, 2)])
    == ["fresh 1 3", "middling 2 2", "old 3 1"]
}

test "a tie goes to the other measure, and then to the older request" {
  expect ranks([("few", 6, 1), ("many", 6, 3)]) == ["many 1 1", "few 2 2"]
  expect ranks([("weak", 2, 3), ("strong", 9, 3)]) == ["strong 1 1", "weak 2 2"]
  expect ranks([("older", 6, 1), ("newer", 6, 1)]) == ["older 1 1", "newer 2 2"]
}

expect ranks([]).is_empty()
