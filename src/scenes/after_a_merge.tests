import test_tabs { css }
import server/scenarios { TestClient, kill, start }
import ../account { signed_in }
import ../main { play }
import ../merges { Duplicates, chain, duplicates, merge_into }

with scenarios, test_tabs

fn own_votes(voter: TestClient) -> List<Text> {
  voter.open_tab("/votes").texts(css(".summary > *"))
}

test "a voter has one row for the kept request, which names the merged ones that they voted for" {
  play(() => {
    Duplicates { ann, cy, di, pat, csv, sheet, .. } = duplicates()
    merge_into(pat, sheet, csv)
    kill()
    start([])
    for voter in [cy, di] {
      expect own_votes(voter) == [
        "Export to CSV",
        "Worth 5 points, and drops to 4 on Jun 9.",
        "Includes your vote for “Download as spreadsheet”.",
      ]
    }

    expect own_votes(ann) == ["Export to CSV", "Worth 4 points, and drops to 3 on May 30."]
  })
}

test "a vote that has faded out follows a chain of merges, and can be renewed at its end" {
  play(() => {
    _ = chain()
    expect own_votes(signed_in("bo"))[2..] == ["Includes your vote for “Bananas”."]
    tab = signed_in("ann").open_tab("/votes")
    expect tab.texts(css(".stage-faded .summary > *")) == [
      "Cherries",
      "Last renewed on Mar 1, 2027.",
      "Includes your vote for “Apples”.",
      "Includes your vote for “Bananas”.",
    ]

    tab.click("Renew: Cherries")
    expect tab.texts(css(".stage-fresh .summary a")) == ["Cherries"]
  })
}
