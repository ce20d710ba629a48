// The board, a page at a time. Nothing here depends on who is asking, so one run of a query serves
// every page that's following it.
import text_search
import server/backend { Now }
import ../share/status { Status }
import ../share/wording { Search, Wording }
import ./account
import ./paging
import ./ranking { Standing }
import ./requests { Version }
import ./state { State, shown_title }

pub type Order = strongest | most_voters | newest

pub data Listing {
  version: Version,
  title: Text,
  author: Text,
  posted_at: Moment,
  standing: Standing,
}

pub data BoardPage {
  status: Status,
  listings: List<Listing>,
  page: Size,
  page_count: Size,

  // The most that any request with this status has had. It sets the chart's scale, which then
  // stays the same from page to page.
  most_voters: Int,
}

const page_size = 20

export query counts(db: State) -> List<(Status, Int)> {
  Status.all.map(status => (status, db.request_ids(status).size))
}

// If there's no such page, this gives the nearest one.
export query list(
  now: Now,
  db: State,
  status: Status,
  order: Order,
  search: Search,
  page: Int,
) -> BoardPage {
  claim succeeds
  claim if succeeds {
    every it in result.listings {
      db.requests.row(it.version.id) is some(request)
        and (request.status, shown_title(request.wording)) == (status, it.title)
        and db.has_support(it.version.id, now, it.standing.support)
    }
  }

  claim if succeeds and order == :strongest {
    every i in 1..result.listings.size {
      ranking.is_ahead(result.listings[i - 1].standing, result.listings[i].standing)
    }
  }

  // The pages go through the whole ranking, twenty at a time.
  claim if succeeds and order == :strongest and search.is_blank() {
    earlier = (result.page - 1) * 20
    result.listings.size == min(20, db.request_ids(status).size - earlier)
      and every i in 0..result.listings.size { result.listings[i].standing.rank == earlier + i + 1 }
  }

  claim if succeeds and search.is_blank() { result.page_count * 20 >= db.request_ids(status).size }
  claim if succeeds and 1 <= page <= result.page_count { result.page == page }

  all = ranking.standings(db, status, now)
  var found = copy all
  if not search.is_blank() {
    folded_search = text_search.fold(search)
    kept_ids = found_through_merges(db, folded_search)
    found = all.filter(
      it => kept_ids.has(it.id) or matches(db.saved_request(it.id).wording, folded_search)
    )
  }

  match order {
    :strongest => {}
    :most_voters => found.sort_by(it => it.headcount_rank)
    :newest => found.sort_with((a, b) => a.id > b.id)
  }

  prove every it in found { all.has(it) }
  nearest = paging.nearest(page, found.size, page_size)
  shown = found[nearest.start..nearest.end]
  prove every it in shown { all.has(it) }
  prove every it in shown { db.requests.row(it.id) is not none }
  prove if order == :strongest { shown.strictly_sorted(ranking.is_ahead) }
  BoardPage {
    status,
    listings: shown.map(standing => listing(db, standing)),
    page: nearest.number,
    page_count: nearest.count,
    most_voters: all.map(it => it.support.ever_voted).max() else 0,
  }
}

// A search that matches a merged request finds the kept one instead.
fn found_through_merges(db: State, folded_search: Str) -> Set<Text> {
  Set.of(db.merged_wordings().filter(it => matches(it.1, folded_search)).map(it => copy it.0))
}

fn matches(wording: Wording, folded_search: Str) -> Bool {
  text = text_search.fold("{wording.title} {wording.details}")
  folded_search.words().all(word => text.contains(word))
}

fn listing(db: State, standing: Standing) -> Listing {
  proved require db.requests.row(standing.id) is not none
  claim (result.version.id, result.standing) == (standing.id, standing)
  claim db.requests.row(standing.id) is some(saved) and shown_title(saved.wording) == result.title

  request = db.find_request(standing.id) else panic("the ranking came from the table")
  Listing {
    version: Version { id: standing.id, revision: request.revision },
    title: request.wording.title,
    author: account.name_of(db, request.author_id),
    posted_at: request.posted_at,
    standing,
  }
}
