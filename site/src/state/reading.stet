// The page's state: which house is open, and what the reader has done. All else follows from those.
import page
import router
import ../geometry { Point }
import ../picture/heads { nearest_pin, pin_heads }
import ../picture/poses { Layout, poses_at }
import ../picture/shots { camera_at }
import ../picture/sketch { Pose }
import ../picture/trial { jug_at }
import ../places
import ../story/reader { Reader }
import ../story/timeline {
  Chapter, Position, eased, is_appendix_open, is_trial_open, passage_at, presence, story_length,
}
import ../study/opinion { Opinion, most_telling }
import ../study/report { Letter, excavate }
import ./address

pub live dug = excavate(address.house_number)

pub var reader = Reader(0)
pub live position = @reader.position
pub live left_out = @reader.left_out
pub live opinion = Opinion.of(@dug, @left_out)
pub live telling_pin = most_telling(@dug, @left_out)

// Forgets all that the reader has done, and leaves out the pins that the address lists.
fn start_from_address() {
  @reader = Reader.from_link(@dug, address.link)
  address.tidy(@left_out)
}

// Every later change to the reader is made here, so the address always lists just the hollow pins.
fn change(move: fn(edit Reader)) {
  before = @left_out
  move(edit @reader)
  if @left_out != before { address.write(@left_out) }
}

// When a move in the trial is made or undone, the doubtful shards glide from where they were.
data Glide { from: List<(Int, Pose)>, share: F64 }
const glide_milliseconds = 320.0
var glide: Glide? = none

pub live layout = Layout.of(@dug)
pub live lens = camera_at(@dug, @position).lens()
pub live shard_poses = gliding(poses_at(@dug, @layout, @lens, @reader), @glide)
live doubtful_poses = @dug.doubtful().map(id => (id, @shard_poses[id]))
live is_shelf_shown = presence(@position, :trial, :trial) > 0.0

fn gliding(take poses: List<Pose>, motion: Glide?) -> List<Pose> {
  Glide { from, share } = motion else return poses
  for (id, start) in from {
    // Another house may have been opened in mid-glide.
    target = poses.get(id) else continue
    poses[id] = start.turned_toward(target.facing.spin).mix(target, eased(share))
  }

  poses
}

// How many times the reader has gone to an address since the page was loaded.
var visits = 0

task count_visits {
  restart on router.url, router.arrival

  if router.arrival is :pushed | :back_forward { @visits += 1 }
}

// The step of the tab's history that was last opened.
var opened_step: Text? = none

// Back and Forward between two visits to one house may change neither of those values.
task count_steps {
  loop {
    await Window.wait_for(["popstate"])
    if places.current_step() != @opened_step { @visits += 1 }
  }
}

// After Back from another site, the browser may show the page just as it was left, without a load.
task count_returns {
  loop {
    await Window.wait_for(["pageshow"])
    if not @left_out.is_empty() { @visits += 1 }
  }
}

// Where the page is being scrolled as an address opens. A place is a share of the story's height.
pub type Destination = appendix | place(F64)
pub var arriving_at: Destination? = none

fn open_address() -> Destination? {
  place = places.returning_to()
  start_from_address()
  if address.is_house_missing { return :place(0.0) }
  if is_appendix_open(@position) { return :appendix }
  share = try place
  move_to(position_at(share))
  :place(share)
}

fn arrive(destination: Destination) {
  await next_draw()

  // A window that has no height yet can't be scrolled.
  while page.rect("#story")?.height == 0.0 { await Window.wait_for(["resize"]) }

  // In the first frames the page may be scrolled elsewhere, to where it was left or to a fragment.
  for frame in 0..4 {
    if frame > 0 { _ = await Window.next_frame() }
    match destination {
      :appendix => {
        Window.focus("heading-appendix")
        Window.scroll_to("chapter-appendix")
      }
      :place(share) => _ = scroll_to_share(share)
    }

    await next_draw()
  }
}

// Returns how far down the page that is, in pixels.
fn scroll_to_share(share: F64) -> F64 {
  story = page.rect("#story") else panic("the story is always drawn")
  whole = page.rect("html") else panic("the story is in a page")
  top = max((story.y - whole.y + share * story.height).round(), 0.0)
  Window.scroll("html", 0, top.to_int_clamped())
  top
}

task follow_scroll {
  restart on @visits

  @opened_step = places.current_step()
  var height: F64? = none, top: F64? = none, share = 0.0
  @arriving_at = open_address()
  if @arriving_at is some(destination) { await arrive(destination) }

  // A place that's read back from the scroll would be rounded to a pixel.
  if @arriving_at is some(:place(kept)) { (share, top) = (kept, scroll_to_share(kept)) }
  @arriving_at = none
  await page.watch_rect("#story", found => {
    story = found else return
    whole = page.rect("html") else panic("the story is in a page")
    if story.height == 0.0 { return }

    if height is not none and height != story.height {
      // The story's height follows the window's, so the same place is now a different scroll.
      top = scroll_to_share(share)
    } else if top != -whole.y {
      top = -whole.y
      share = -story.y / story.height
      move_to(position_at(share))
      if @opened_step is some(step) { places.keep(step, share) }
    }

    height = story.height
  })
}

fn is_motion_reduced() -> Bool { Window.matches_media("(prefers-reduced-motion: reduce)") }

fn position_at(share: F64) -> Position {
  scrolled = (share * F64(story_length)).round().to_int_clamped(low: 0, high: story_length)

  // For someone who wants less motion, the picture cuts from one chapter to the next.
  if is_motion_reduced() { passage_at(scrolled).nearer().arrival() } else { scrolled }
}

fn move_to(next: Position) {
  moves = (@reader.fitted, @reader.carried, @reader.attempt)
  before = @doubtful_poses
  change(reader => reader.scroll_to(next))
  if not @is_shelf_shown {
    glide_from.stop()
    @glide = none
  } else if moves != (@reader.fitted, @reader.carried, @reader.attempt) {
    glide_from(before)
  }
}

pub fn choose(piece: Int) {
  begin_move()
  change(reader => reader.choose(piece))
}

pub live in_hand = @reader.piece_in_hand(@dug)

pub fn try_in(jug: Letter) {
  piece = @in_hand else return
  begin_move()
  change(reader => reader.try_piece(@dug, piece, jug))
}

// The one pointer that the trial is following, and the jug that it was pressed on, if any.
data Press { pointer: Int, jug: Letter? }
var pressed: Press? = none

// While one pointer carries a shard, any other is ignored.
live is_carrying = @reader.carried is not none

pub fn press(pointer: Int, at: Point) {
  if not @is_carrying { @pressed = Press { pointer, jug: jug_at(at) } }
}

pub fn pick_up(pointer: Int, piece: Int) {
  if @is_carrying { return }
  @pressed = Press { pointer, jug: none }
  at = @shard_poses[piece].at
  choose(piece)
  change(reader => reader.carry(at))
}

pub fn carry(pointer: Int, to: Point) {
  if @is_carrying and @pressed?.pointer == pointer { change(reader => reader.carry(to)) }
}

// This ends a drag, or a tap on a jug, which tries the shard that's in hand.
pub fn release(pointer: Int, at: Point) {
  if @pressed?.pointer == pointer and is_trial_open(@position) and jug_at(at) is some(jug) {
    if @is_carrying or @pressed?.jug == jug { try_in(jug) }
  }

  let_go(pointer)
}

pub fn let_go(pointer: Int) {
  if @pressed?.pointer != pointer { return }
  @pressed = none
  if not @is_carrying { return }
  begin_move()
  change(reader => reader.let_go())
}

// The trial's buttons can be reached before its picture has arrived, so they bring it.
fn begin_move() {
  if is_trial_open(@position) {
    glide_from(@doubtful_poses)
  } else {
    Window.scroll_to("chapter-trial")
    move_to(Chapter.trial.arrival())
  }
}

action glide_from(from: List<(Int, Pose)>) {
  restart if running

  @glide = if is_motion_reduced() { none } else { Glide { from, share: 0.0 } }
  start = await Window.next_frame()
  loop {
    share = ((await Window.next_frame()) - start) / glide_milliseconds
    if share >= 1.0 or is_motion_reduced() { break }
    @glide = Glide { from, share }
  }

  @glide = none
}

pub fn toggle_pin(id: Int) {
  bring_appendix()
  change(reader => reader.toggle_pin(@dug, id))
}

// Unlike a button, a pin does nothing until the appendix has arrived.
pub fn tap(at: Point, reach: F64) {
  if not is_appendix_open(@position) { return }
  if nearest_pin(pin_heads(@dug, @lens), at, reach) is some(id) { toggle_pin(id) }
}

pub fn leave_out_telling_pin() {
  if @telling_pin is some(id) { toggle_pin(id) }
}

pub fn put_all_back() {
  bring_appendix()
  if not @left_out.is_empty() { change(reader => reader.put_all_back()) }
}

// Like the trial's, the appendix's controls can be reached before its picture has arrived.
fn bring_appendix() {
  if is_appendix_open(@position) { return }
  Window.scroll_to("chapter-appendix")
  move_to(Chapter.appendix.arrival())
}
