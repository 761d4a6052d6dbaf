import ../study/refit { Join }
import ../study/report { Letter, Report }
import ./reader { Reader }
import ./timeline { Chapter, tying }

// The joins in one jug that have a thread so far.
pub fn tied(report: Report, reader: Reader, jug: Letter) -> List<Join> {
  // A thread is only ever seen between two shards that join, and that are both in their places.
  claim every join in result {
    report.joins.has(join)
      and reader.sees_placed(report, join.first)
      and reader.sees_placed(report, join.second)
  }

  // A join has just one thread from then on, which is among its own jug's.
  claim every join in report.joins {
    is_own = report.entries[join.second].jug == jug
    is_made = reader.sees_placed(report, join.first) and reader.sees_placed(report, join.second)
    result.count_of(join) == if is_own and is_made { 1 } else { 0 }
  }

  // No thread is missing once the jugs are whole, whatever the reader did in the trial.
  claim if reader.position >= Chapter.jugs.arrival() {
    every join in report.joins { result.has(join) == (report.entries[join.second].jug == jug) }
  }

  prove every join in report.joins { report.joins.count_of(join) == 1 }

  report.joins.filter(join => {
    report.entries[join.first].jug == jug
      and reader.sees_placed(report, join.first)
      and reader.sees_placed(report, join.second)
  })
}

// A thread is drawn out from the pin of the shard that was there first. `share` of it is done.
pub data Thread { from: Int, to: Int, share: F64 }

pub fn Thread.of(report: Report, reader: Reader, join: Join) -> Thread {
  claim (result.from == join.first and result.to == join.second)
    or (result.from == join.second and result.to == join.first)
  claim if reader.position >= Chapter.jugs.arrival() { result.share == 1.0 }

  is_in_turn = reader.landing(report, join.first) < reader.landing(report, join.second)
  (from, to) = if is_in_turn { (join.first, join.second) } else { (join.second, join.first) }
  Thread { from, to, share: tying(reader.position, reader.landing(report, to)) }
}
