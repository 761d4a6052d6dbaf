// How an address names a house, and lists the pins that are left out by their register numbers.
import ../study/opinion { each_keeps_five, has_enough_pins }
import ../study/report { Report }

pub const last_house = 999_999

pub type HouseNumber = Int where 1 <= it <= last_house, "Houses are numbered from 1 to 999,999."

// All that an address gives for `house` and for `out`. A damaged one may give either more than
// once.
pub data Link { houses: List<Text> = [], lists: List<Text> = [] }

pub fn Link.of(query: [(Text, Text)]) -> Link {
  Link {
    houses: query.filter(pair => pair.0 == "house").map(pair => pair.1),
    lists: query.filter(pair => pair.0 == "out").map(pair => pair.1),
  }
}

// It's none if the house can't be found.
pub fn Link.house(self) -> HouseNumber? {
  claim (result is not none) == (@houses.size <= 1 and every given in @houses { is_house(given) })
  claim if @houses.is_empty() { result == 1 }

  // No house is ever taken for another that the link names.
  claim if result is some(house) {
    every given in @houses { given.parse_digits(10) == some(house) }
  }

  if @houses.is_empty() { return 1 }
  [only] = @houses else return none
  HouseNumber.of(try only.parse_digits(10))
}

spec fn is_house(given: [u8]) -> Bool {
  given.parse_digits(10) is some(number) and 1 <= number <= 999_999
}

pub fn address_of(house: Int, left_out: [Int]) -> Text {
  if left_out.is_empty() { "/?house={house}" } else { "/?house={house}&out={list_of(left_out)}" }
}

pub fn list_of(left_out: [Int]) -> Text {
  require every id in left_out { 0 <= id < Int.max_value() }
  claim result.is_empty() == left_out.is_empty()

  // Its items are their numbers, lowest first.
  claim left_out.is_empty() or are_numbers_of(result.parts(','), left_out.sorted())

  var list = ""
  ids = left_out.sorted()
  for i, id in ids {
    invariant i == 0 or are_numbers_of(list.parts(','), ids[..i])

    number = "{id + 1}"
    list = if i == 0 { number } else { "{list},{number}" }
  }

  list
}

spec fn are_numbers_of(items: [[u8]], ids: [Int]) -> Bool {
  items.size == ids.size and every i, id in ids { items[i].parse_digits(10) == some(id + 1) }
}

// The pins that a list leaves out, each once. It's none if the list can't be used.
pub fn pins_in(list: Str, report: Report) -> List<Int>? {
  claim (result is not none) == is_usable(list, report)
  claim if result is some(ids) {
    each_keeps_five(report, ids) and every id: Int { ids.has(id) == names(list, id) }
  }

  var left_out = List<Int>()
  items = list.split(',').list()
  for i, item in items {
    invariant every done in items[..i] { is_find(done, report) }
    invariant every id: Int {
      left_out.has(id) == any done in items[..i] { done.parse_digits(10) == some(id + 1) }
    }

    number = try item.parse_digits(10)
    if not (1 <= number <= report.entries.size) { return none }
    if not left_out.has(number - 1) { left_out.push(number - 1) }
  }

  if has_enough_pins(report, left_out) { left_out } else { none }
}

// Some item of the list is this pin's number.
pub spec fn names(list: [u8], id: Int) -> Bool {
  any item in list.parts(',') { item.parse_digits(10) == some(id + 1) }
}

spec fn is_find(item: [u8], report: Report) -> Bool {
  item.parse_digits(10) is some(number) and 1 <= number <= report.entries.size
}

// Each item is a find's number, and every jug has five pins that no item names.
pub spec fn is_usable(list: [u8], report: Report) -> Bool {
  are_finds = every item in list.parts(',') { is_find(item, report) }
  are_finds
    and every vessel in report.vessels { vessel.shards.count(id => not names(list, id)) >= 5 }
}

// A list names just the pins that are left out, and it can be used.
pub proof fn list_reads_back(report: Report, left_out: List<Int>) {
  require not left_out.is_empty() and each_keeps_five(report, left_out)
  require every id in left_out { 0 <= id < report.entries.size }

  spec list = list_of(left_out)
  claim every id: Int { names(list, id) == left_out.has(id) }
  claim is_usable(list, report)
}
