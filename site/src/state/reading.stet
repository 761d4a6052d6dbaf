// The page's state: which house is open, and what the reader has done. All else follows from those.
import page
import router
import ../picture/poses { Layout }
import ../picture/shots { camera_at }
import ../places
import ../story/reader { Reader }
import ../story/timeline { Chapter, Position, is_appendix_open, passage_at, story_length }
import ../study/opinion { Opinion }
import ../study/report { excavate }
import ./address
import ./gliding

pub live dug = excavate(address.house_number)

pub var reader = Reader(0)
pub live position = @reader.position
pub live left_out = @reader.left_out
pub live opinion = Opinion.of(@dug, @left_out)

// Forgets all that the reader has done, and leaves out the pins that the address lists.
fn start_from_address() {
  @reader = Reader.from_link(@dug, address.link)
  address.tidy(@left_out)
}

// Every later change to the reader is made here, so the address always lists just the hollow pins.
pub fn change(move: fn(edit Reader)) {
  before = @left_out
  move(edit @reader)
  if @left_out != before { address.write(@left_out) }
}

pub live layout = Layout.of(@dug)
pub live lens = camera_at(@dug, @position).lens()

// How many times the reader has gone to an address since the page was loaded.
var visits = 0

task count_visits {
  restart on router.url, router.arrival

  if router.arrival is :pushed | :back_forward { @visits += 1 }
}

// The step of the tab's history that was last opened.
var opened_step: Text? = none

// Back and Forward between two visits to one house may change neither of those values.
task count_steps {
  loop {
    await Window.wait_for(["popstate"])
    if places.current_step() != @opened_step { @visits += 1 }
  }
}

// After Back from another site, the browser may show the page just as it was left, without a load.
task count_returns {
  loop {
    await Window.wait_for(["pageshow"])
    if not @left_out.is_empty() { @visits += 1 }
  }
}

// Where the page is being scrolled as an address opens. A place is a share of the story's height.
pub type Destination = appendix | place(F64)
pub var arriving_at: Destination? = none

fn open_address() -> Destination? {
  place = places.returning_to()
  start_from_address()
  if address.is_house_missing { return :place(0.0) }
  if is_appendix_open(@position) { return :appendix }
  share = try place
  move_to(position_at(share))
  :place(share)
}

fn arrive(destination: Destination) {
  await next_draw()

  // A window that has no height yet can't be scrolled.
  while page.rect("#story")?.height == 0.0 { await Window.wait_for(["resize"]) }

  // In the first frames the page may be scrolled elsewhere, to where it was left or to a fragment.
  for frame in 0..4 {
    if frame > 0 { _ = await Window.next_frame() }
    match destination {
      :appendix => {
        Window.focus("heading-appendix")
        Window.scroll_to("chapter-appendix")
      }
      :place(share) => _ = scroll_to_share(share)
    }

    await next_draw()
  }
}

// Returns how far down the page that is, in pixels.
fn scroll_to_share(share: F64) -> F64 {
  story = page.rect("#story") else panic("the story is always drawn")
  whole = page.rect("html") else panic("the story is in a page")
  top = max((story.y - whole.y + share * story.height).round(), 0.0)
  Window.scroll("html", 0, top.to_int_clamped())
  top
}

task follow_scroll {
  restart on @visits

  @opened_step = places.current_step()
  var height: F64? = none, top: F64? = none, share = 0.0
  @arriving_at = open_address()
  if @arriving_at is some(destination) { await arrive(destination) }

  // A place that's read back from the scroll would be rounded to a pixel.
  if @arriving_at is some(:place(kept)) { (share, top) = (kept, scroll_to_share(kept)) }
  @arriving_at = none
  await page.watch_rect("#story", found => {
    story = found else return
    whole = page.rect("html") else panic("the story is in a page")
    if story.height == 0.0 { return }

    if height is not none and height != story.height {
      // The story's height follows the window's, so the same place is now a different scroll.
      top = scroll_to_share(share)
    } else if top != -whole.y {
      top = -whole.y
      share = -story.y / story.height
      move_to(position_at(share))
      if @opened_step is some(step) { places.keep(step, share) }
    }

    height = story.height
  })
}

pub fn is_motion_reduced() -> Bool { Window.matches_media("(prefers-reduced-motion: reduce)") }

fn position_at(share: F64) -> Position {
  scrolled = (share * F64(story_length)).round().to_int_clamped(low: 0, high: story_length)

  // For someone who wants less motion, the picture cuts from one chapter to the next.
  if is_motion_reduced() { passage_at(scrolled).nearer().arrival() } else { scrolled }
}

fn move_to(next: Position) {
  gliding.through(() => change(reader => reader.scroll_to(next)))
}

// A chapter's controls can be reached before its picture has arrived, so they bring it first.
pub fn bring(chapter: Chapter) {
  Window.scroll_to("chapter-{chapter.name}")
  move_to(chapter.arrival())
}
