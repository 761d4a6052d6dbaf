// How an address names a house, and lists the pins that are left out by their register numbers.
import ../study/opinion { counted }
import ../study/report { Report }
import ../study/spray { fewest_pins }

pub fn address_of(house: Int, left_out: [Int]) -> Text {
  if left_out.is_empty() { "/?house={house}" } else { "/?house={house}&out={list_of(left_out)}" }
}

fn list_of(left_out: [Int]) -> Text { left_out.sorted().map(id => "{id + 1}").join(",") }

// The pins that a list leaves out, each once. It's none if the list can't be used.
pub fn pins_in(list: Str, report: Report) -> List<Int>? {
  var left_out = List<Int>()
  for item in list.split(',') {
    number = try item.parse_digits(10)
    if not (1 <= number <= report.entries.size) { return none }
    if not left_out.has(number - 1) { left_out.push(number - 1) }
  }

  if report.vessels.any(vessel => counted(vessel, left_out).size < fewest_pins) { return none }
  left_out
}
