// What happens when the reader comes to an address: by a load, by digging a house, or by Back or
// Forward. Each of those is a visit. It starts the reader afresh and scrolls to where it should
// open, and from then on its place is kept for their return.
import browser
import page
import router
import ../story/timeline { is_appendix_open }
import ./address
import ./reading
import ./scrolling { Place }

// Where the page is being scrolled, during the first frames of a visit.
pub type Destination = appendix | place(Place)
pub var arriving_at: Destination? = none

// The step of the tab's history that was last opened.
var opened_step: Text? = none

task open_each_visit {
  restart on @visits

  @opened_step = current_step()
  @arriving_at = start_reader()
  if @arriving_at is some(destination) { await arrive(destination) }
  start = if @arriving_at is some(:place(place)) { some(place) } else { none }
  @arriving_at = none
  await scrolling.follow(start, place => keep(place))
}

// Returns where the visit opens, or none if that's left to the browser.
fn start_reader() -> Destination? {
  // This comes first, since a new address would hide how the reader came.
  returning = returning_to()
  reading.start_from_address()
  if address.is_house_missing { return :place(0.0) }
  if is_appendix_open(reading.position) { return :appendix }
  place = try returning
  scrolling.move_reader_to(place)
  :place(place)
}

fn arrive(destination: Destination) {
  await next_draw()

  // A window that has no height yet can't be scrolled.
  while page.rect("#story")?.height == 0.0 { await Window.wait_for(["resize"]) }

  // In the first frames the page may be scrolled elsewhere, to where it was left or to a fragment.
  for frame in 0..4 {
    if frame > 0 { _ = await Window.next_frame() }
    match destination {
      :appendix => {
        Window.focus("heading-appendix")
        scrolling.show(:appendix)
      }
      :place(place) => _ = scrolling.scroll_window_to(place)
    }

    await next_draw()
  }
}

// After Back, the router keeps scrolling to its old pixel until the page is long enough to reach
// it, which it may not be in a shorter window. This lets it finish, so that our scroll is the last.
pub view ArrivalRoom() {
  if @arriving_at is not none { <div style.height="1000000px"></div> }
}

// No one event tells of every visit, so these three tasks count them between them.
var visits = 0

task notice_new_address {
  restart on router.url, router.arrival

  if router.arrival is :pushed | :back_forward { @visits += 1 }
}

// Back and Forward between two visits to one house may change neither of those values.
task notice_new_step {
  loop {
    await Window.wait_for(["popstate"])
    if current_step() != @opened_step { @visits += 1 }
  }
}

// After Back from another site, the browser may show the page just as it was left, without a load.
task notice_return_to_link {
  loop {
    await Window.wait_for(["pageshow"])
    if not reading.left_out.is_empty() { @visits += 1 }
  }
}

// Where each step was left. The router only keeps that in pixels, which are another place once the
// window's height has changed. The tab's storage has these too, so that they outlast a reload, but
// a browser may refuse that.
var places = Map<Text, Place>()

fn keep(place: Place) {
  step = @opened_step else return
  @places[step] = place

  // An older place would be worse than none.
  if not Storage.set(:session, "place-{step}", "{place}") {
    _ = Storage.set(:session, "place-{step}", none)
  }
}

// Where Back or Forward should take the reader, which is the title if their place isn't known.
// It's none if they came some other way.
fn returning_to() -> Place? {
  is_return = if router.arrival == :loaded {
    // Back from another site may load the page again.
    (navigation()?.activation?.navigation_type else :traverse) == :traverse
  } else {
    router.arrival == :back_forward
  }

  if not is_return { return none }
  if current_step() is some(step) {
    if @places.get(step) is some(place) { return place }
    if Storage.get(:session, "place-{step}")?.to_float() is some(place) { return place }
  }

  // A fragment that's typed in counts as Back too, but it's a new step that names its own place.
  if router.fragment().is_empty() { 0.0 } else { none }
}

// This tells two visits to one house apart, and stays the same when the address's list changes.
fn current_step() -> Text? { navigation()?.current_entry?.key }

fn navigation() -> Navigation? {
  if window.supports("navigation") { window.navigation } else { none }
}
