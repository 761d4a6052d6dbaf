// Where a doubtful shard is while the reader has it.
import vectors { vec2 }
import ../geometry { Point }
import ../story/reader { Reader }
import ../story/timeline { Chapter, eased, presence }
import ../study/report { Entry, Letter, Report }
import ./sketch { Facing, Pose }
import ./stands { mending_place, mending_scale, stand_at }

// Where one of the three doubtful shards is set aside.
pub fn shelf_place(slot: Int) -> Point { vec2(330.0 + 170.0 * F64(slot), 435.0) }

// The jug that a point of the stage is on or near.
pub fn jug_at(point: Point) -> Letter? {
  Letter.all.first_where(letter => {
    offset = point - mending_place(letter)
    offset.x.abs() < 135.0 and -190.0 < offset.y < 125.0
  })
}

// Moves a shard from its `resting` pose, if it's being carried or held up to the wrong gap.
pub fn handled(report: Report, reader: Reader, entry: Entry, resting: Pose) -> Pose {
  if reader.chosen == entry.id and reader.carried is some(at) {
    // It comes upright as it's lifted.
    return Pose {
      ..resting,
      at,
      roll: resting.roll * (1.0 - eased((at - resting.at).length(), end: 120.0)),
    }
  }

  if reader.attempt is some(attempt)
      and attempt.piece == entry.id
      and not reader.fitted.has(entry.id) {
    return resting.mix(askew(report, entry, attempt.jug), presence(reader.position, :trial, :trial))
  }

  resting
}

fn askew(report: Report, entry: Entry, jug: Letter) -> Pose {
  missing = report.entries[report.vessel(jug).doubtful].shard
  gap = stand_at(report, jug, Chapter.trial.arrival()).seat(missing)
  Pose {
    at: gap.at + vec2(14.0, 10.0),
    scale: mending_scale,
    roll: 0.3,
    facing: Facing.toward(entry.shard),
  }
}
