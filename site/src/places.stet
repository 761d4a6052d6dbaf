// Where each step of the tab's history was left, as a share of the story's height. The router only
// keeps that in pixels, which are another place once the window's height has changed.
import browser
import router

// The tab's storage has these too, so that they outlast a reload, but a browser may refuse that.
var shares = Map<Text, F64>()

fn navigation() -> Navigation? {
  if window.supports("navigation") { window.navigation } else { none }
}

// This tells two visits to one house apart, and stays the same when the address's list changes.
pub fn current_step() -> Text? { navigation()?.current_entry?.key }

pub fn keep(step: Str, share: F64) {
  @shares[step] = share

  // An older place would be worse than none.
  if not Storage.set(:session, "place-{step}", "{share}") {
    _ = Storage.set(:session, "place-{step}", none)
  }
}

// Where Back or Forward should take the reader, which is the title if their place isn't known.
// It's none if they came some other way.
pub fn returning_to() -> F64? {
  is_return = if router.arrival == :loaded {
    // Back from another site may load the page again.
    (navigation()?.activation?.navigation_type else :traverse) == :traverse
  } else {
    router.arrival == :back_forward
  }

  if not is_return { return none }
  if current_step() is some(step) {
    if @shares.get(step) is some(share) { return share }
    if Storage.get(:session, "place-{step}")?.to_float() is some(share) { return share }
  }

  // A fragment that's typed in counts as Back too, but it's a new step that names its own place.
  if router.fragment().is_empty() { 0.0 } else { none }
}
