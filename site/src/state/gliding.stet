// Where the shards are drawn. When a move in the trial is made or undone, the doubtful ones glide
// from where they were.
import ../picture/poses { poses_at }
import ../picture/sketch { Pose }
import ../story/timeline { eased, presence }
import ./reading

data Glide { from: List<(Int, Pose)>, share: F64 }
const glide_milliseconds = 320.0
var glide: Glide? = none

pub live shard_poses =
  partway(poses_at(reading.dug, reading.layout, reading.lens, reading.reader), @glide)

live doubtful_poses = reading.dug.doubtful().map(id => (id, @shard_poses[id]))
live moves = (reading.reader.fitted, reading.reader.carried, reading.reader.attempt)
live is_shelf_shown = presence(reading.position, :trial, :trial) > 0.0

fn partway(take poses: List<Pose>, motion: Glide?) -> List<Pose> {
  Glide { from, share } = motion else return poses
  for (id, start) in from {
    // Another house may have been opened in mid-glide.
    target = poses.get(id) else continue
    poses[id] = start.turned_toward(target.facing.spin).mix(target, eased(share))
  }

  poses
}

// This is called just before a move in the trial.
pub fn begin() { glide_from(@doubtful_poses) }

// Makes a scroll. If that undoes a move while the shelf is in sight, the shards glide back.
pub fn through(scroll: fn()) {
  (poses_before, moves_before) = (@doubtful_poses, @moves)
  scroll()
  if not @is_shelf_shown {
    glide_from.stop()
    @glide = none
  } else if @moves != moves_before {
    glide_from(poses_before)
  }
}

action glide_from(from: List<(Int, Pose)>) {
  restart if running

  @glide = if reading.is_motion_reduced() { none } else { Glide { from, share: 0.0 } }
  start = await Window.next_frame()
  loop {
    share = ((await Window.next_frame()) - start) / glide_milliseconds
    if share >= 1.0 or reading.is_motion_reduced() { break }
    @glide = Glide { from, share }
  }

  @glide = none
}
