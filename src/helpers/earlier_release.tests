// Stands in for the earlier releases, which saved titles that the rules now refuse.
import time
import server/members
import server/rules
import server/saved_state { Tx }
import server/scenarios { main_host, start }
import server/store
import ../../share/fading { Vote }
import ../../share/wording { Wording }
import ../main { play_with }
import ../state { HistoryIndexes, Request, RequestIndexes, UserName, VoteIndexes }

// Some of State's tables, with none of its rules.
type EarlierState {
  names: store.Table<Text, UserName> = store.Table(),
  requests: store.Table<Text, Request, store.InMemory, RequestIndexes> = store.Table(),
  votes: store.Table<(Text, Text), Vote, store.InMemory, VoteIndexes> = store.Table(),
  history: store.Table<(Text, time.Date, Text), Vote, store.InMemory, HistoryIndexes> =
    store.Table(),
}

EarlierState is store.Tables

EarlierState is saved_state.Stored {
  keeps_members = true
  keeps_jobs = true

  fn rules(_before: EarlierState, _after: EarlierState, edit _tx: Tx) {}
}

const database = saved_state.Database<EarlierState>.new()

// Runs a scene on a server whose disk already has eve@example.com, with this name and these
// requests. The scene is given their ids.
pub fn play_after_upgrade(name: Str, titles: [Text], scene: fn([Text])) {
  play_with(autostart: false, () => {
    ids = main_host().run_function(() => save(name, titles))
    start([])
    scene(ids)
  })
}

fn save(name: Str, titles: [Text]) -> List<Text> {
  with saved_state.Store = database.open(state.store_options) {
    password = members.hash_password("a-password", database)
    database.change(rules.no_caller(), (db, tx) => {
      eve = members.add_account(edit tx, "eve@example.com", password, database)
      members.confirm_address(edit tx, eve.id, eve.name, members.allowed_by_app(), database)
      db.names.put(eve.id, name)
      for title in titles {
        (id, wording) = (tx.new_id(), Wording { title, details: "" })
        db.requests.put(id, Request { author_id: eve.id, wording, posted_at: tx.now })
        db.votes.put((id, eve.id), :held(tx.now))
        db.history.put((id, time.date(tx.now), eve.id), :held(tx.now))
      }

      db.requests.all().keys()
    })
  }
}
