// The page's state: which house is open, and how far its story has been scrolled.
import page
import router
import ./story/timeline { Position, story_length }
import ./study/report { excavate }

const last_house = 999_999

pub type HouseNumber = Int where 1 <= it <= last_house, "Houses are numbered from 1 to 999,999."

pub live house_number: HouseNumber = HouseNumber.of(router.query("house")?.to_int() else 1) else 1
pub live dug = excavate(@house_number)

pub var position: Position = 0

task follow_scroll {
  await page.watch_rect("#story", found => {
    if found is some(story) and story.height > 0.0 {
      steps = -story.y / story.height * F64(story_length)
      @position = steps.round().to_int_clamped(low: 0, high: story_length)
    }
  })
}

pub fn open_house(number: HouseNumber) {
  router.push("/?house={number}")
  Window.scroll("html", 0, 0)
}

pub fn open_another_house() {
  open_house((@house_number + Random.below(9_999)) % last_house + 1)
}
