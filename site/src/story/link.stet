// How an address names a house, and lists the pins that are left out by their register numbers.

pub fn address_of(house: Int, left_out: [Int]) -> Text {
  if left_out.is_empty() { "/?house={house}" } else { "/?house={house}&out={list_of(left_out)}" }
}

fn list_of(left_out: [Int]) -> Text { left_out.sorted().map(id => "{id + 1}").join(",") }

expect address_of(42, []) == "/?house=42"
expect address_of(42, [52, 8, 62, 9]) == "/?house=42&out=9,10,53,63"
