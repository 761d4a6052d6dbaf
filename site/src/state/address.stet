// The page's address, which names the house that's open and lists the pins that are left out.
import router
import web
import ../story/link { HouseNumber, Link, address_of, last_house }

pub live link = Link.of(web.query_pairs(router.url))
pub live house_number: HouseNumber = @link.house() else 1

pub fn open_house(number: HouseNumber) {
  router.push("/?house={number}")
  Window.scroll("html", 0, 0)
}

pub fn open_another_house() {
  open_house((@house_number + Random.below(9_999)) % last_house + 1)
}

// Whether the address that was opened named a house that can't be found. It now names house 1.
pub var is_house_missing = false

// The browser may keep the page while the reader is at another site.
task forget_missing_house {
  run while @is_house_missing

  await Window.wait_for(["pagehide"])
  @is_house_missing = false
}

// Puts an address that has just been opened in its usual form, if it has a list or a bad house.
pub fn tidy(left_out: [Int]) {
  @is_house_missing = @link.house() is none

  // This resets router.arrival too, so that even a visit to the same link is counted.
  if @is_house_missing or not @link.lists.is_empty() { write(left_out) }
}

// An address that's written in quotes would have its commas escaped.
pub fn write(left_out: [Int]) {
  router.replace(
    Href.on_this_site(address_of(@house_number, left_out)) else panic("it starts with one slash")
  )
}
