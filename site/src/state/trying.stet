// What the trial's buttons and pointers do.
import ../geometry { Point }
import ../picture/trial { jug_at }
import ../story/timeline { is_trial_open }
import ../study/report { Letter }
import ./gliding
import ./reading
import ./scrolling

pub live in_hand = reading.reader.piece_in_hand(reading.dug)

pub fn choose(piece: Int) {
  begin_move()
  reading.change(reader => reader.choose(piece))
}

pub fn try_in(jug: Letter) {
  piece = @in_hand else return
  begin_move()
  reading.change(reader => reader.try_piece(reading.dug, piece, jug))
}

// The one pointer that the trial is following, and the jug that it was pressed on, if any.
data Press { pointer: Int, jug: Letter? }
var pressed: Press? = none

// While one pointer carries a shard, any other is ignored.
live is_carrying = reading.reader.carried is not none

pub fn press(pointer: Int, at: Point) {
  if not @is_carrying { @pressed = Press { pointer, jug: jug_at(at) } }
}

pub fn pick_up(pointer: Int, piece: Int) {
  if @is_carrying { return }
  @pressed = Press { pointer, jug: none }
  at = gliding.shard_poses[piece].at
  choose(piece)
  reading.change(reader => reader.carry(at))
}

pub fn carry(pointer: Int, to: Point) {
  if @is_carrying and @pressed?.pointer == pointer { reading.change(reader => reader.carry(to)) }
}

// This ends a drag, or a tap on a jug, which tries the shard that's in hand.
pub fn release(pointer: Int, at: Point) {
  if @pressed?.pointer == pointer and is_trial_open(reading.position) and jug_at(at) is some(jug) {
    if @is_carrying or @pressed?.jug == jug { try_in(jug) }
  }

  let_go(pointer)
}

pub fn let_go(pointer: Int) {
  if @pressed?.pointer != pointer { return }
  @pressed = none
  if not @is_carrying { return }
  begin_move()
  reading.change(reader => reader.let_go())
}

fn begin_move() {
  if is_trial_open(reading.position) { gliding.begin() } else { scrolling.bring(:trial) }
}
