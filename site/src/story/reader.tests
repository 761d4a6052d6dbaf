import ../study/report { excavate }

test "each doubtful shard closes its own jug, and neither of the others" {
  report = excavate(each(1, 2, 3))
  for piece in report.doubtful() {
    edges = report.refit.edges_of(piece).size
    for jug in Letter.all {
      var reader = Reader(6100)
      reader.try_piece(report, piece, jug)
      belongs = report.entries[piece].jug == jug
      expect reader.sees_placed(report, piece) == belongs
      expect reader.verdict(report)
        .ends_with(": {if belongs { edges } else { 0 }} of its {edges} edges meet.")
    }
  }
}

test "a fitted shard stays in place all the way to the next chapter" {
  report = excavate(1)
  piece = report.vessel(:c).doubtful
  var reader = Reader(6000)
  reader.try_piece(report, piece, :c)
  for position in 6000..=7000 {
    reader.scroll_to(position)
    expect reader.sees_placed(report, piece)
  }
}

test "nothing can be picked up or tried before the trial" {
  report = excavate(1)
  var reader = Reader(5990)
  reader.choose(report.vessel(:a).doubtful)
  reader.carry(Point.zero())
  reader.try_piece(report, report.vessel(:a).doubtful, :a)
  expect reader == Reader(5990)
}
