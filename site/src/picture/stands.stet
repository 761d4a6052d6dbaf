// Where the three jugs hang in the air.
import vectors { vec2 }
import ../geometry { Point, full_turn }
import ../past/shard { Shard }
import ../story/timeline { Position, eased, progress }
import ../study/report { Letter, Report }
import ./sketch { Facing, Pose }

pub const mending_scale = 0.74

// `at` is the middle of the jug's belly.
pub data Stand { at: Point, scale: F64, facing: Facing }

pub fn mending_place(letter: Letter) -> Point { vec2(175.0 + 325.0 * F64(Int(letter)), 225.0) }

pub fn stand_at(report: Report, letter: Letter, position: Position) -> Stand {
  Stand {
    at: mending_place(letter),
    scale: mending_scale,
    facing: Facing { spin: spin_at(report, letter, position), tilt: 0.2 },
  }
}

// A jug turns its last gap to the reader, and once that's filled, turns on to show its handle.
fn spin_at(report: Report, letter: Letter, position: Position) -> F64 {
  gap_ahead = -report.entries[report.vessel(letter).doubtful].shard.middle.angle
  to_profile = (1.4 - gap_ahead).floor_mod(full_turn)
  gap_ahead
    - 0.9 * (1.0 - eased(progress(position, :trial)))
    + to_profile * eased(progress(position, :jugs), start: 0.35)
}

// The pose of a shard that's in its place on this jug.
pub fn Stand.seat(self, shard: Shard) -> Pose {
  Pose { at: @at + @facing.place(shard.middle) * @scale, scale: @scale, facing: @facing }
}
