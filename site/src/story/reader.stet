// All that the reader has done: how far they've scrolled, what they've tried in the trial, and
// which pins they've left out in the appendix.
import ../geometry { Point }
import ../study/opinion {
  Opinion, can_spare_a_pin, costs_one_pin, depends_only_on_which_are_counted, each_keeps_five,
  pins_counted,
}
import ../study/report { Letter, Report }
import ./link { Link, is_usable, list_of, list_reads_back, names, pins_in }
import ./timeline {
  Chapter, Position, early_landing, flight, is_appendix_open, is_opinion_kept, is_trial_open,
  is_try_kept, landing,
}

pub data Attempt { piece: Int, jug: Letter }

// What couldn't be left out: a pin that its jug can't spare, or the pins that a link lists.
pub type Refused = pin_of(Letter) | link

pub type Reader {
  pub readonly position: Position,
  // The doubtful shards that the reader has put in place.
  pub readonly fitted: List<Int> = [],
  pub readonly chosen: Int? = none,
  // Where the chosen shard is on the stage, while it's being dragged.
  pub readonly carried: Point? = none,
  pub readonly attempt: Attempt? = none,
  // The shards whose pins aren't counted.
  pub readonly left_out: List<Int> = [],
  // This lasts until the reader's next move.
  pub readonly refused: Refused? = none,
}
  // Away from the trial and the appendix, a reader is a position and nothing more.
  claim is_opinion_kept(@position) or (@left_out.is_empty() and @refused is none)
  claim is_try_kept(@position)
    or (@fitted.is_empty() and @chosen is none and @carried is none and @attempt is none)
  claim is_trial_open(@position) or @carried is none
  claim if @chosen is some(piece) { not @fitted.has(piece) }

pub fn Reader.new(position: Position) -> Reader { Reader { position } }

// Someone who has just opened this link.
pub fn Reader.from_link(report: Report, link: Link) -> Reader {
  spec has_no_list = link.lists.size <= 1 and every given in link.lists { given.is_empty() }
  claim if link.house() is none or has_no_list {
    identical(result, Reader(0))
  } else if link.lists.size == 1 and is_usable(link.lists[0], report) {
    identical(result, Reader { position: 13_000, left_out: result.left_out })
      and every id: Int { result.left_out.has(id) == names(link.lists[0], id) }
  } else {
    identical(result, Reader { position: 13_000, refused: :link })
  }

  // Whatever a link says, it can't take a jug below five pins.
  claim if each_keeps_five(report, []) { each_keeps_five(report, result.left_out) }

  if link.house() is none or link.lists.is_empty() { return Reader(0) }
  position = Chapter.appendix.arrival()
  [list] = link.lists else return Reader { position, refused: :link }
  if list.is_empty() { return Reader(0) }
  left_out = pins_in(list, report) else return Reader { position, refused: :link }
  Reader { position, left_out }
}

// Whoever opens a reader's link has the same pins out, and so the same figures and verdict.
pub proof fn link_gives_the_same_opinion(report: Report, left_out: List<Int>, link: Link) {
  require each_keeps_five(report, left_out)
  require every id in left_out { 0 <= id < report.entries.size }
  require link.house() is not none and link.lists.size == 1 and link.lists[0] == list_of(left_out)

  spec opened = Reader.from_link(report, link)
  claim opened.refused is none and every id: Int { opened.left_out.has(id) == left_out.has(id) }
  claim identical(Opinion.of(report, opened.left_out), Opinion.of(report, left_out))

  if not left_out.is_empty() { list_reads_back(report, left_out) }
  depends_only_on_which_are_counted(report, opened.left_out, left_out)
}

pub fn Reader.scroll_to(edit self, position: Position) {
  claim @position == position

  // Scrolling back undoes everything: it's just as if the page had been opened there.
  claim is_try_kept(position) or is_opinion_kept(position) or identical(self, Reader(position))

  // Until then, scrolling ends a drag at most, and leaves the try as it is.
  claim if is_try_kept(position) {
    @fitted == old @fitted and @chosen == old @chosen and @attempt == old @attempt
  }

  // Under the appendix's mark it changes nothing else, and on arriving there every pin is counted.
  claim if is_opinion_kept(position) {
    identical(self, Reader { position, left_out: old @left_out, refused: old @refused })
  }

  is_same_moment = if is_opinion_kept(@position) {
    is_opinion_kept(position)
  } else {
    is_try_kept(position)
  }

  if not is_same_moment { self = Reader(position) }
  if not is_trial_open(position) { @carried = none }
  @position = position
}

// The shard that would be tried next. It's none once they're all fitted.
pub fn Reader.piece_in_hand(self, report: Report) -> Int? {
  claim @chosen is none or result == @chosen
  claim if result is some(piece) {
    not @fitted.has(piece)
  } else {
    every vessel in report.vessels { @fitted.has(vessel.doubtful) }
  }

  if @chosen is some(piece) { return piece }
  report.doubtful().first_where(piece => not @fitted.has(piece))
}

pub fn Reader.choose(edit self, piece: Int) {
  claim is_trial_open(old @position) or identical(self, old self)
  claim @fitted == old @fitted and @position == old @position
  claim if is_trial_open(@position) and not @fitted.has(piece) { @chosen == piece }

  if not is_trial_open(@position) or @fitted.has(piece) { return }
  @chosen = piece
  @carried = none
  @attempt = none
}

pub fn Reader.carry(edit self, to: Point) {
  claim identical(self, Reader { ..old self, carried: @carried })

  if is_trial_open(@position) and @chosen is not none { @carried = to }
}

pub fn Reader.let_go(edit self) {
  claim identical(self, Reader { ..old self, carried: none })

  @carried = none
}

pub fn Reader.has_closed(self, report: Report, jug: Letter) -> Bool {
  @fitted.has(report.vessel(jug).doubtful)
}

// The edges decide whether it fits.
pub fn Reader.try_piece(edit self, report: Report, piece: Int, jug: Letter) {
  spec belongs = piece == report.vessel(jug).doubtful

  // The right shard is always taken, once, and a wrong one never is.
  claim if belongs and is_trial_open(@position) and not (old @fitted).has(piece) {
    @fitted == old @fitted + [piece]
  } else {
    @fitted == old @fitted
  }

  // No shard ever closes a jug that it wasn't broken from.
  claim @fitted == old @fitted or report.entries.get(piece)?.jug == jug
  claim is_trial_open(old @position) or identical(self, old self)
  claim @position == old @position

  @carried = none
  if not is_trial_open(@position) or @fitted.has(piece) or @has_closed(report, jug) { return }
  @attempt = Attempt { piece, jug }
  if report.refit.fills_gap(piece, report.vessel(jug).doubtful) {
    @fitted.push(piece)
    @chosen = none
  }
}

// The position at which a shard lands in its jug.
pub fn Reader.landing(self, report: Report, id: Int) -> Int {
  if @fitted.has(id) {
    early_landing
  } else {
    landing(report.entries[id].turn, report.entries.size)
  }
}

pub fn Reader.sees_placed(self, report: Report, id: Int) -> Bool {
  // No shard counts as placed while it's still in the charts, or in the air.
  claim if result { @position > Chapter.edge.departure() }
  claim if result { flight(@position, @landing(report, id)) == 1.0 }

  @landing(report, id) <= @position
}

// A try places the shards that were fitted, and makes no other early or late.
pub proof fn try_places_only_its_own(reader: Reader, report: Report, id: Int) {
  require 0 <= id < report.entries.size
  claim reader.sees_placed(report, id)
    == (reader.fitted.has(id) or Reader(reader.position).sees_placed(report, id))
}

// What the page says about the last attempt.
pub fn Reader.outcome(self, report: Report) -> Text {
  Attempt { piece, jug } = @attempt else return ""
  edges = report.refit.edges_of(piece)
  met = edges.count(edge => report.refit.meets_gap(edge, report.vessel(jug).doubtful))
  verb = if @fitted.has(piece) { "closes" } else { "does not fit" }
  "No. {piece + 1} {verb} Jug {jug.text}: {met} of its {edges.size} edges meet."
}

// Leaves a pin out, or puts it back.
pub fn Reader.toggle_pin(edit self, report: Report, id: Int) {
  require 0 <= id < report.entries.size
  spec own = report.vessel(report.entries[id].jug)
  spec was_out = (old @left_out).has(id)
  spec is_refused = not was_out and pins_counted(own, old @left_out) <= 5

  claim if each_keeps_five(report, old @left_out) { each_keeps_five(report, @left_out) }

  // It changes that pin and no other, unless its jug can't spare it.
  claim every other: Int {
    other == id or @left_out.has(other) == (old @left_out).has(other)
  }

  claim if is_appendix_open(@position) {
    @left_out.has(id) == (not was_out and not is_refused)
      and @refused == (if is_refused { some(Refused.pin_of(own.letter)) } else { none })
  }

  claim is_appendix_open(@position) or identical(self, old self)
  claim identical(self, Reader { ..old self, left_out: @left_out, refused: @refused })

  if not is_appendix_open(@position) { return }
  jug = report.entries[id].jug
  @refused = none
  if @left_out.has(id) {
    @left_out.retain(other => other != id)
  } else if can_spare_a_pin(report, @left_out, jug) {
    prove every vessel in report.vessels {
      pins_counted(vessel, @left_out + [id])
        == pins_counted(vessel, @left_out) - Int(vessel.letter == jug)
    } by {
      costs_one_pin(report, vessel.letter, @left_out, id)
    }

    @left_out.push(id)
  } else {
    @refused = :pin_of(jug)
  }
}

pub fn Reader.put_all_back(edit self) {
  claim identical(self, Reader { ..old self, left_out: [], refused: none })

  @left_out = []
  @refused = none
}
