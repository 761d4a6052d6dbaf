import ../study/report { excavate }
import ./link { address_of }

test "each doubtful shard closes its own jug, and neither of the others" {
  report = excavate(each(1, 2, 3))
  for piece in report.doubtful() {
    edges = report.refit.edges_of(piece).size
    for jug in Letter.all {
      var reader = Reader(6100)
      reader.try_piece(report, piece, jug)
      belongs = report.entries[piece].jug == jug
      expect reader.sees_placed(report, piece) == belongs
      expect reader.outcome(report)
        .ends_with(": {if belongs { edges } else { 0 }} of its {edges} edges meet.")
    }
  }
}

test "a fitted shard stays in place all the way to the next chapter" {
  report = excavate(1)
  piece = report.vessel(:c).doubtful
  var reader = Reader(6000)
  reader.try_piece(report, piece, :c)
  for position in 6000..=7000 {
    reader.scroll_to(position)
    expect reader.sees_placed(report, piece)
  }
}

test "nothing can be picked up or tried before the trial" {
  report = excavate(1)
  var reader = Reader(5990)
  reader.choose(report.vessel(:a).doubtful)
  reader.carry(Point.zero())
  reader.try_piece(report, report.vessel(:a).doubtful, :a)
  expect reader == Reader(5990)
}

// A run of pins is toggled at once, so that a few steps can take a jug down to five.
type Step = toggle(from: u8, count: u8) | put_all_back | scroll(Stop)
type Stop = Int where 12_600 <= it <= 13_400

test "the pins that are left out agree with a plain row of checkboxes" (steps: List<Step>) {
  set_time_limit(120s)
  report = excavate(42)
  var reader = Reader(13_000), is_counted = List.filled(95, true), refused: Refused? = none
  for step in steps {
    match step {
      :toggle(from, count) => for i in 0..Int(count) {
        id = (Int(from) + i) % 95
        jug = report.entries[id].jug
        reader.toggle_pin(report, id)
        if reader.position < 13_000 { continue }
        is_counted[id] = not is_counted[id]
        is_short = report.entries.count(entry => entry.jug == jug and is_counted[entry.id]) < 5
        if is_short { is_counted[id] = true }
        refused = if is_short { :pin_of(jug) } else { none }
      }
      :put_all_back => {
        reader.put_all_back()
        (is_counted, refused) = (List.filled(95, true), none)
      }
      :scroll(stop) => {
        reader.scroll_to(stop)
        if stop <= 12_687 { (is_counted, refused) = (List.filled(95, true), none) }
      }
    }

    expect reader.left_out.sorted() == List.filled_by(95, id => id).filter(id => not is_counted[id])
    expect reader.refused == refused

    // Its link leaves out the same pins for someone else.
    list = address_of(42, reader.left_out).cut_text("&out=").1 else ""
    opened = Reader.from_link(report, Link { lists: [list] })
    expect opened.left_out.sorted() == reader.left_out.sorted() and opened.refused is none
  }
}

test "a link opens at the appendix, unless its list is empty" {
  report = excavate(42)
  expect Reader.from_link(report, Link { lists: [""] }) == Reader(0)
  expect Reader.from_link(report, Link { lists: ["53,17"] })
    == Reader { position: 13_000, left_out: [52, 16] }
  expect Reader.from_link(report, Link { lists: ["53,96"] })
    == Reader { position: 13_000, refused: :link }
}

test "pins and a refusal are kept at 12688, and forgotten for good at 12687" {
  for list in ["53,17", "53,96"] {
    opened = Reader.from_link(excavate(42), Link { lists: [list] })
    var reader = copy opened
    for position in [12_688, 13_000] { reader.scroll_to(position) }
    expect reader == opened
    for position in [12_687, 13_000] { reader.scroll_to(position) }
    expect reader == Reader(13_000)
  }
}
