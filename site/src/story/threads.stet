import ../study/report { Letter, Report }
import ./timeline { Position, landing, tying }

// A thread is drawn out from the pin of the shard that was there first. `share` of it is done.
pub data Thread { from: Int, to: Int, share: F64 }

pub fn is_placed(report: Report, id: Int, position: Position) -> Bool {
  landing(report.entries[id].turn, report.entries.size) <= position
}

pub fn threads_at(report: Report, jug: Letter, position: Position) -> List<Thread> {
  // A thread is only ever seen between two shards that join, and that are both in their places.
  claim every thread in result {
    is_placed(report, thread.from, position) and is_placed(report, thread.to, position)
  }

  claim every thread in result {
    any join in report.joins {
      (join.first, join.second) == (thread.from, thread.to)
        or (join.second, join.first) == (thread.from, thread.to)
    }
  }

  var threads = List<Thread>()
  for join in report.joins {
    (first, second) = (join.first, join.second)
    if report.entries[first].jug != jug { continue }
    if is_placed(report, first, position) and is_placed(report, second, position) {
      is_in_turn = report.entries[first].turn < report.entries[second].turn
      (from, to) = if is_in_turn { (first, second) } else { (second, first) }
      share = tying(position, landing(report.entries[to].turn, report.entries.size))
      threads.push(Thread { from, to, share })
    }
  }

  threads
}
