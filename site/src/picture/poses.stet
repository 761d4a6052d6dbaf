// Where each shard is, at any position in the story.
import ../geometry { wrapped }
import ../study/report { Entry }
import ./camera { Lens }
import ./sketch { Pose }

// On the floor, shards are drawn at three times their size, or they'd be specks.
pub fn on_floor(entry: Entry, lens: Lens) -> Pose {
  Pose {
    ..Pose.flat(entry.shard, lens.on_floor(entry.at), lens.zoom * 0.003),
    roll: wrapped(entry.lie),
  }
}
