// Keeps the reader's position and the window's scroll in step.
import page
import ../story/timeline { Chapter, Position, passage_at, story_length }
import ./gliding
import ./reading

// How far the page is scrolled, as a share of the story's height, which suits any window.
pub type Place = F64

// Moves the reader with each scroll, and reports their new place, until it's stopped. If the page
// has just been opened at a place, that's `start`.
pub fn follow(start: Place?, on_scroll: fn(Place)) {
  var height: F64? = none, top: F64? = none, place = 0.0

  // A place that's read back from the scroll would be rounded to a pixel.
  if start is some(exact) { (place, top) = (exact, scroll_window_to(exact)) }
  await page.watch_rect("#story", found => {
    story = found else return
    whole = page.rect("html") else panic("the story is in a page")
    if story.height == 0.0 { return }

    if height is not none and height != story.height {
      // The story's height follows the window's, so the same place is now a different scroll.
      top = scroll_window_to(place)
    } else if top != -whole.y {
      top = -whole.y
      place = -story.y / story.height
      move_reader_to(place)
      on_scroll(place)
    }

    height = story.height
  })
}

// Returns how far down the page that is, in pixels.
pub fn scroll_window_to(place: Place) -> F64 {
  story = page.rect("#story") else panic("the story is always drawn")
  whole = page.rect("html") else panic("the story is in a page")
  top = max((story.y - whole.y + place * story.height).round(), 0.0)
  Window.scroll("html", 0, top.to_int_clamped())
  top
}

pub fn move_reader_to(place: Place) {
  scrolled = (place * F64(story_length)).round().to_int_clamped(low: 0, high: story_length)

  // For someone who wants less motion, the picture cuts from one chapter to the next.
  is_cut = reading.is_motion_reduced()
  set_position(if is_cut { passage_at(scrolled).nearer().arrival() } else { scrolled })
}

pub fn show(chapter: Chapter) { Window.scroll_to("chapter-{chapter.name}") }

// A chapter's controls can be reached before its picture has arrived, so they bring it first. The
// reader is moved at once, without waiting for the scroll to be noticed.
pub fn bring(chapter: Chapter) {
  show(chapter)
  set_position(chapter.arrival())
}

fn set_position(position: Position) {
  gliding.through(() => reading.change(reader => reader.scroll_to(position)))
}
