import ../helpers { all_but }
import ../study/report { excavate }

expect address_of(42, []) == "/?house=42"
expect address_of(42, [52, 8, 62, 9]) == "/?house=42&out=9,10,53,63"

test "a list's numbers may come in any order, and a repeat counts once" {
  report = excavate(42)
  expect pins_in("53,17,53", report) == some([52, 16])
  expect pins_in("95,1,001", report) == some([94, 0])
}

test "a list can't be used unless each item is a find's number" {
  report = excavate(42)
  for item in ["96", "0", "jug", "", " 1", "+1", "-1", "1.0", "1e1", "1;2", "٣", "9".repeat(20)] {
    expect pins_in("53,{item}", report) is none and pins_in("{item},53", report) is none
  }
}

test "a list can take each jug down to five pins, and no lower" {
  report = excavate(42)
  left_out =
    all_but(report, report.vessels.flat_map(vessel => vessel.shards[..5].map(id => id + 1)))
  list = list_of(left_out)
  expect left_out.size == 80 and pins_in("{list},{list}", report) == some(left_out.sorted())
  for vessel in report.vessels {
    expect pins_in("{list},{vessel.shards[0] + 1}", report) is none
  }
}

expect Link.of([("out", "53"), ("house", "42"), ("House", "7"), ("out", "")])
  == Link { houses: ["42"], lists: ["53", ""] }

test "a house is given once, in digits alone, from 1 to 999,999" {
  for (given, house) in [("1", 1), ("999999", 999_999), ("042", 42), ("{"0".repeat(40)}7", 7)] {
    expect Link { houses: [given] }.house() == house
    expect Link { houses: [given, given] }.house() is none
  }

  for given in ["", "0", "1000000", "42x", "12,345", "+42", " 42", "4.0", "٣", "9".repeat(20)] {
    expect Link { houses: [given] }.house() is none
  }
}
