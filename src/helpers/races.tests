// Sending calls at the same time. The test is run again for each order that's tried.
import tasks
import server/scenarios { Call, Reply }

// The replies are in the order of the calls.
pub fn race(calls: [Call]) -> List<Reply> {
  simulate(only: [], () => tasks.map_index(calls.size, i => calls[i].send()))
}

// Also tries starting the call in each place among its rivals. Returns its reply, and then theirs.
pub fn race_against(call: Call, rivals: [Call]) -> (Reply, List<Reply>) {
  var racers: List<Call> = rivals
  place = each(0..=rivals.size)
  racers.insert(place, call)
  var replies = race(racers)
  (replies.remove(place), replies)
}
