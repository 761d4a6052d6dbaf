// All that the page says about a house. It's worked out from the finds, which don't say what jug
// they came from or who was carrying it.
import random
import ../geometry { Point, mean_point }
import ../past/dig { Dig, Find, invent_dig }
import ../past/house { House }
import ../past/shard { Shard }
import ./heaps { heap_distances, heaps_of_jugs, nearest }
import ./measure
import ./mending { building_order, interleaved }
import ./refit { Edge, Join, Refit, group_labels, parts_no_join }
import ./spray {
  Pin, Spray, fastest_walk, fewest_pins, heavier_lie_nearer, heavy_stopped_first, meeting_point,
}

// The jugs are lettered by where their shards lay, from left to right.
pub table Letter | text: Str {
  a              | "A"
  b              | "B"
  c              | "C"
}

// One line of the register. Its id is its position there.
pub data Entry {
  key id: Int,
  shard: Shard,
  at: Point,
  lie: F64,
  thickness: F64,
  curve: Int,
  weight: Int,
  // Its edges say which `jug` it's from, and the charts had guessed `heap`.
  jug: Letter = :a,
  heap: Letter = :a,
  // This is over 1 if the charts guessed wrong, and near 0 if they left no doubt.
  doubt: F64 = 0.0,
  // How many shards are put back before this one.
  turn: Int = 0,
}

pub fn Entry.number(self) -> Int { @id + 1 }
pub fn Entry.pin(self) -> Pin { Pin { at: @at, weight: @weight } }

pub data Vessel { key letter: Letter, shards: List<Int>, doubtful: Int, spray: Spray }

// Only this file can make or change a report, so its claims hold for any house that's shown.
pub type Report {
  pub readonly house: House,
  pub readonly entries: List<Entry>,
  pub readonly refit: Refit,
  pub readonly joins: List<Join>,
  pub readonly vessels: List<Vessel>,
  pub readonly meeting: Point,
}
  claim every id, entry in @entries { entry.id == id }
  // Each line's figures are measured from its own shard.
  claim every entry in @entries { is_measured(entry) }
  // The edges are those of the shards that are shown, and every shard has one.
  claim @refit.edges == measure_edges(@entries.map(entry => entry.shard))
  claim every id in 0..@entries.size {
    any edge in @refit.edges { edge.shard == id }
  }
  claim @refit.makes(@joins)
  claim are_grouped(@entries.map(entry => entry.jug), @joins)
  claim @vessels.size == 3 and every i, vessel in @vessels { Int(vessel.letter) == i }
  // Each shard is listed once by its own jug's vessel, and by no other.
  claim every vessel in @vessels { lists_its_shards(vessel, @entries.map(entry => entry.jug)) }
  // A spray is read from its own jug's pins, and the meeting point from the sprays.
  claim every vessel in @vessels { is_read_from(vessel, pins_of(@entries)) }
  claim identical(some(@meeting), meeting_point(@vessels.map(vessel => vessel.spray)))

pub spec fn is_measured(entry: Entry) -> Bool {
  entry.weight == measure.weight(entry.shard)
    and entry.curve == measure.curve(entry.shard)
    and identical(entry.thickness, entry.shard.thickness.round_to(1))
}

// Both shards of a join have the same jug, and no jug can be parted without undoing a join.
pub spec fn are_grouped(jugs: [Letter], joins: [Join]) -> Bool {
  stay_within = every join in joins {
    join.first < jugs.size and join.second < jugs.size and jugs[join.first] == jugs[join.second]
  }

  hang_together = every piles: List<Int> {
    if piles.size == jugs.size and parts_no_join(piles, joins) {
      every one in 0..jugs.size {
        every other in 0..jugs.size {
          if jugs[one] == jugs[other] { piles[one] == piles[other] }
        }
      }
    }
  }

  stay_within and hang_together
}

pub spec fn lists_its_shards(vessel: Vessel, jugs: [Letter]) -> Bool {
  shards = vessel.shards
  none_foreign = every id in shards { jugs.get(id) == vessel.letter }
  none_missed = every id, jug in jugs {
    if jug == vessel.letter { shards.has(id) }
  }

  none_twice = every i in 1..shards.size { shards[i - 1] < shards[i] }
  none_foreign and none_missed and none_twice and shards.has(vessel.doubtful)
}

pub spec fn pins_of(entries: [Entry]) -> List<Pin> {
  entries.map(entry => Pin { at: entry.at, weight: entry.weight })
}

pub spec fn is_read_from(vessel: Vessel, pins: [Pin]) -> Bool {
  identical(vessel.spray, Spray.of(vessel.shards.map(id => pins[id])))
}

pub fn Report.vessel(self, letter: Letter) -> read Vessel { @vessels[Int(letter)] }

// The shards that are left to the last, in an order that doesn't give away their jugs.
pub fn Report.doubtful(self) -> List<Int> { @vessels.map(vessel => vessel.doubtful).sorted() }

// Invents digs until one's finds bear the story out. Nearly always, the first does.
pub fn excavate(seed: Int) -> Report {
  claim result.bears_out_story()

  // These share no helper or constant with that check, so it can't be loosened unnoticed.
  claim is_before_sealed_room(result.meeting, result.house)
  claim every vessel in result.vessels { was_running_from(vessel.spray, result.meeting) }

  // A second opinion starts with enough pins of each jug.
  claim every vessel in result.vessels { vessel.shards.size >= 5 }

  // The captions say these in words, whatever the house.
  claim any entry in result.entries { might_be_anothers(entry, result.entries) }
  claim every vessel in result.vessels { vessel.spray.length >= 2.0 * vessel.spray.width }
  claim every vessel in result.vessels {
    heavier_lie_nearer(vessel.shards.map(id => result.entries[id].pin()), result.meeting)
  }

  claim any i, mate in result.refit.mates {
    is_longest(i, result.refit.edges) and is_longest(mate, result.refit.edges)
  }

  var rng = random.new(seed)
  loop {
    if study(invent_dig(edit rng)) is some(report) and report.bears_out_story() { return report }
  }
}

// The point is within 25 cm of the back wall, and the room reaches 30 cm past it on both sides.
pub spec fn is_before_sealed_room(point: Point, house: House) -> Bool {
  house.sealed.x.from + 0.3 <= point.x <= house.sealed.x.to - 0.3 and -0.25 < point.y < 0.25
}

// The speed is over a walk's, and the path passes within 15 cm of the point, over a meter back.
pub spec fn was_running_from(spray: Spray, point: Point) -> Bool {
  (x, y) = (point.x - spray.start.x, point.y - spray.start.y)
  (2.0 * 0.25 * 9.81 * spray.length).sqrt() > 2.1
    and x * spray.heading.x + y * spray.heading.y < -1.0
    and (x * spray.heading.y - y * spray.heading.x).abs() < 0.15
}

// Some other jug has a shard that's as thin as this one, and one that's as thick.
pub spec fn might_be_anothers(entry: Entry, entries: [Entry]) -> Bool {
  any thin in entries {
    any thick in entries {
      thin.jug == thick.jug
        and thin.jug != entry.jug
        and thin.thickness <= entry.thickness <= thick.thickness
    }
  }
}

// Edge `i` is longer than any other of its shard's.
pub spec fn is_longest(i: Int, edges: [Edge]) -> Bool {
  edges.get(i) is some(edge) and every j, other in edges {
    j == i or other.shard != edge.shard or other.length < edge.length
  }
}

// All three carriers ran, their paths lead back to the wall of the sealed room, and the finds look
// as the captions say that they do.
pub fn Report.bears_out_story(self) -> Bool {
  is_at_wall = @house.sealed.x.inset(0.3).has(@meeting.x) and @meeting.y.abs() < 0.25
  suits_charts = thicknesses_overlap(@entries) and @refit.has_shared_longest_break()
  is_at_wall and suits_charts and @vessels.all(vessel => {
    flees(vessel.spray, @meeting)
      and vessel.shards.size >= fewest_pins
      and vessel.spray.is_long()
      and heavy_stopped_first(vessel.shards.map(id => @entries[id].pin()), @meeting)
  })
}

fn thicknesses_overlap(entries: [Entry]) -> Bool {
  entries.any(entry => Letter.all.any(jug => {
    jug != entry.jug
      and entries.any(other => other.jug == jug and other.thickness <= entry.thickness)
      and entries.any(other => other.jug == jug and entry.thickness <= other.thickness)
  }))
}

fn flees(spray: Spray, point: Point) -> Bool {
  spray.speed() > fastest_walk
    and spray.distance_along(point) < -1.0
    and spray.distance_aside(point) < 0.15
}

// Gives none unless the finds make just three jugs, whose paths meet.
fn study(dig: Dig) -> Report? {
  // No find is left out, added or moved.
  claim if result is some(report) {
    report.entries.size == dig.finds.size and every id, find in dig.finds {
      identical(report.entries[id].shard, find.shard) and identical(report.entries[id].at, find.at)
    }
  }

  refit = try Refit.of(measure_edges(dig.finds.map(find => find.shard)))
  if not dig.finds.size.all_below(id => refit.edges.any(edge => edge.shard == id)) { return none }

  joins = refit.joins()
  var entries = List.filled_by(dig.finds.size, id => register(id, dig.finds[id]))
  jugs = try letter_jugs(entries.map(entry => entry.at), joins)
  for id, jug in jugs { entries[id].jug = jug }

  guess_heaps(edit entries)
  vessels: List<Vessel> = [
    try describe(:a, entries),
    try describe(:b, entries),
    try describe(:c, entries),
  ]
  spec pins = pins_of(entries)
  prove every vessel in vessels { is_read_from(vessel, pins) }
  for turn, id in try mending_order(vessels, entries, joins) { entries[id].turn = turn }
  prove identical(pins_of(entries), pins)

  meeting = try meeting_point(vessels.map(vessel => vessel.spray))
  Report { house: dig.house, entries, refit, joins, vessels, meeting }
}

fn measure_edges(shards: [Shard]) -> List<Edge> {
  var edges = List<Edge>()
  for id, shard in shards {
    edges.append(shard.breaks.filter_map(line => measure.edge(id, line)))
  }

  edges
}

fn register(id: Int, find: Find) -> Entry {
  Entry {
    id,
    shard: find.shard,
    at: find.at,
    lie: find.lie,
    thickness: find.shard.thickness.round_to(1),
    curve: measure.curve(find.shard),
    weight: measure.weight(find.shard),
  }
}

// Each shard's jug, given its pin. Gives none unless the shards join up into just three sets.
fn letter_jugs(pins: [Point], joins: [Join]) -> List<Letter>? {
  claim if result is some(jugs) { jugs.size == pins.size and are_grouped(jugs, joins) }

  labels = group_labels(pins.size, joins)
  groups = List.filled_by(pins.size, id => id).group_by(id => labels[id])
  [left, middle, _] = groups.keys()
      .sorted_by(label => mean_point(groups[label].map(id => pins[id])).x)
    else return none
  labels.map(label => if label == left { Letter.a } else if label == middle { :b } else { :c })
}

fn guess_heaps(edit entries: List<Entry>) {
  distances =
    heap_distances(entries.map(entry => Point { x: entry.thickness, y: F64(entry.curve) }))
  heap_of = heaps_of_jugs(distances.map(row => nearest(row)), entries.map(entry => Int(entry.jug)))
  for edit entry in entries {
    by_letter = heap_of.map(heap => distances[entry.id][heap])
    others = Letter.all.filter(letter => letter != entry.jug).map(letter => by_letter[Int(letter)])
    entry.heap = Letter.all[nearest(by_letter)]
    entry.doubt = by_letter[Int(entry.jug)] / min(others[0], others[1])
  }
}

fn describe(letter: Letter, entries: [Entry]) -> Vessel? {
  claim if result is some(vessel) {
    vessel.letter == letter and lists_its_shards(vessel, entries.map(entry => entry.jug))
  }

  claim if result is some(vessel) { is_read_from(vessel, pins_of(entries)) }

  var shards = List<Int>()
  for id, entry in entries {
    if entry.jug == letter { shards.push(id) }
  }

  // Only a gap in the belly can be turned to face the reader.
  belly = shards.filter(id => is_from_belly(entries[id].shard))
  doubtful = try belly.max_by(id => entries[id].doubt)
  Vessel { letter, shards, doubtful, spray: Spray.of(shards.map(id => entries[id].pin())) }
}

fn is_from_belly(shard: Shard) -> Bool {
  shard.handle.is_empty()
    and shard.middle.ring.radius > 75.0
    and -0.4 < shard.middle.ring.normal.y < 0.6
}

// Each jug rises from its base, and the doubtful shards go in last.
fn mending_order(vessels: [Vessel], entries: [Entry], joins: [Join]) -> List<Int>? {
  var orders = List<List<Int>>()
  for vessel in vessels {
    sure = vessel.shards.filter(id => id != vessel.doubtful)
    orders.push(
      try building_order(sure.sorted_by(id => entries[id].shard.middle.ring.level), joins)
    )
  }

  interleaved(orders) + vessels.map(vessel => vessel.doubtful)
}
