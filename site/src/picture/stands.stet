// Where the three jugs are: in the air, then beside their sprays, and then in their carriers'
// hands.
import vectors { vec2 }
import ../geometry { Point, full_turn, mix }
import ../past/shard { Shard }
import ../story/timeline { Chapter, Position, eased, passage_at, progress }
import ../study/report { Letter, Report }
import ../study/spray { Spray }
import ./camera { Lens }
import ./path
import ./shots { camera_at }
import ./sketch { Facing, Pose }

pub const mending_scale = 0.74

// `at` is the middle of the jug's belly.
pub data Stand { at: Point, scale: F64, facing: Facing }

pub fn mending_place(letter: Letter) -> Point { vec2(175.0 + 325.0 * F64(Int(letter)), 225.0) }

pub fn stand_at(report: Report, letter: Letter, position: Position) -> Stand {
  (passage, lens) = (passage_at(position), camera_at(report, position).lens())
  (from, from_scale) = place_and_scale(report, letter, passage.from, lens)
  (to, to_scale) = place_and_scale(report, letter, passage.to, lens)
  share = eased(passage.share)
  Stand {
    at: from.mix(to, share),
    scale: mix(from_scale, to_scale, share),
    facing: Facing { spin: spin_at(report, letter, position), tilt: 0.2 },
  }
}

fn place_and_scale(report: Report, letter: Letter, chapter: Chapter, lens: Lens) -> (Point, F64) {
  spray = report.vessel(letter).spray
  match chapter {
    :jugs => (mending_place(letter) + vec2(0.0, 70.0), 0.95)
    :sprays | :direction => (lens.on_floor(beyond(spray)), lens.zoom * 0.003)
    :speed | :meeting | :room | :appendix => {
      hands = lens.on_floor(spray.start) + carrier_size(report, spray, lens) * vec2(0.68, -1.3)
      (hands, lens.zoom * 0.001)
    }
    else => (mending_place(letter), mending_scale)
  }
}

// Where a jug stands on the plan, while it labels its spray.
pub fn beyond(spray: Spray) -> Point { spray.point(spray.length + 1.25) }

pub fn arrow_tip(spray: Spray) -> Point { spray.point(spray.length + 0.4) }

// A carrier is mirrored if their arrow is drawn to the left on the plate where they appear. They
// stay that way as the camera turns.
pub fn carrier_size(report: Report, spray: Spray, lens: Lens) -> Point {
  first_lens = camera_at(report, Chapter.speed.arrival()).lens()
  (tail, tip) = (first_lens.on_floor(spray.start), first_lens.on_floor(arrow_tip(spray)))

  // These are rounded as the arrow's path is, so that one that's drawn exactly down faces right.
  runs_left = path.tenths(tip.x) < path.tenths(tail.x)
  lens.figure_size() * vec2(if runs_left { -1.0 } else { 1.0 }, 1.0)
}

// A jug turns its last gap to the reader, and once that's filled, turns on to show its handle.
fn spin_at(report: Report, letter: Letter, position: Position) -> F64 {
  gap_ahead = -report.entries[report.vessel(letter).doubtful].shard.middle.angle
  to_profile = (1.4 - gap_ahead).floor_mod(full_turn)
  gap_ahead
    - 0.9 * (1.0 - eased(progress(position, :trial)))
    + to_profile * eased(progress(position, :jugs), start: 0.35)
}

// The pose of a shard that's in its place on this jug.
pub fn Stand.seat(self, shard: Shard) -> Pose {
  Pose { at: @at + @facing.place(shard.middle) * @scale, scale: @scale, facing: @facing }
}
