import vectors { vec2 }

test "the first dig of nearly every seed bears the story out" {
  set_time_limit(120s)
  var borne_out = 0
  for seed in 0..60 {
    var rng = random.new(seed)
    if study(invent_dig(edit rng)) is some(report) and report.bears_out_story() { borne_out += 1 }
  }

  expect borne_out >= 57
}

test "shards that are joined by their measurements really did touch" {
  report = excavate(each(0..8))
  for join in report.joins {
    (one, other) = (report.entries[join.first].shard, report.entries[join.second].shard)
    shared = one.outline.count(
      spot => other.outline.any(near => (near.position() - spot.position()).length() < 1e-6)
    )
    expect shared >= 7
  }
}

// Whether two shards had a break of 12 mm or more in common, going by where they were on the jug.
fn did_touch(one: Shard, other: Shard) -> Bool {
  one.breaks.any(line => {
    (start, end) = (line[0].position(), line[line.size - 1].position())
    (end - start).length() >= 11.95 and other.breaks.any(facing => {
      (facing[0].position() - end).length() < 1e-6
        and (facing[facing.size - 1].position() - start).length() < 1e-6
    })
  })
}

test "the joins are just the pairs of shards that touched along a break that can be measured" {
  report = excavate(each(1, 42, 5816))
  var touching = List<(Int, Int)>()
  for one in report.entries {
    for other in report.entries[one.id + 1..] {
      if did_touch(one.shard, other.shard) { touching.push((one.id, other.id)) }
    }
  }

  expect report.joins.map(join => (Int(join.first), Int(join.second))).sorted() == touching
}

test "jugs are lettered from left to right, and there have to be three" {
  pins = [9.0, 1.0, 4.0, 3.0, 6.0].map(x => vec2(x, -x))
  joins = [(0, 1), (2, 3), (3, 4)].map(((first, second)) => Join { first, second })
  expect letter_jugs(pins, joins[..2]) == [Letter.b, :b, :a, :a, :c]
  expect letter_jugs(pins, joins[..1]) is none
  expect letter_jugs(pins, joins) is none
}

test "each jug has one handle, and each shard is put back once, against one that's there" {
  report = excavate(each(0..8))
  for vessel in report.vessels {
    expect vessel.shards.count(id => not report.entries[id].shard.handle.is_empty()) == 1
    expect report.entries[vessel.doubtful].turn >= report.entries.size - 3
  }

  turns = report.entries.map(entry => entry.turn)
  expect turns.sorted() == report.entries.map(entry => entry.id)
  for turn in 3..turns.size {
    expect report.joins.any(join => max(turns[join.first], turns[join.second]) == turn)
  }
}

test "the meeting point follows the pins, and not the house" {
  var rng = random.new(1)
  var dig = invent_dig(edit rng)
  before = study(dig) else panic("this dig makes three jugs")
  for edit find in dig.finds { find.at += vec2(0.5, 1.0) }
  after = study(dig) else panic("moving pins breaks no join")
  expect (after.meeting - before.meeting - vec2(0.5, 1.0)).length() < 1e-6
  expect before.bears_out_story() and not after.bears_out_story()
}

test "the story isn't borne out if one carrier walks, runs at the wall or comes from elsewhere" {
  var report = excavate(1)
  edit spray = report.vessels[each(0..3)].spray
  match each(0..4) {
    0 => spray = Spray { ..spray, length: 0.89, width: 0.1 }
    1 => spray.heading = -spray.heading
    2 => spray.start = report.meeting + spray.heading * 2.0 + spray.heading.perpendicular() * 0.16
    else => spray.start = report.meeting + spray.heading * 0.9
  }

  expect not report.bears_out_story()
}

test "the story isn't borne out by a roundish spray, or by one whose weights lie anyhow" {
  report = excavate(1)
  jug = each(0..3)
  var roundish = copy report
  roundish.vessels[jug].spray.width = report.vessels[jug].spray.length / 1.99
  expect not roundish.bears_out_story()

  var jumbled = copy report
  for id in report.vessels[jug].shards { jumbled.entries[id].weight = id }
  expect not jumbled.bears_out_story()
}

test "the houses whose sprays were once the roundest now have long ones" {
  for vessel in excavate(each(451, 8041, 8224)).vessels {
    expect vessel.spray.length >= 2.0 * vessel.spray.width
  }
}

test "finds with a shard missing or repeated are refused" {
  var rng = random.new(1)
  dig = invent_dig(edit rng)
  expect study(Dig { ..dig, finds: dig.finds[1..] }) is none
  expect study(Dig { ..dig, finds: dig.finds + [dig.finds[0]] }) is none
}

test "a lone shard with no edge to measure doesn't pass for a jug" {
  var rng = random.new(1)
  dig = invent_dig(edit rng)
  report = study(dig) else panic("this dig makes three jugs")
  two_jugs = (report.vessel(:a).shards + report.vessel(:b).shards).map(id => dig.finds[id])
  var lone = dig.finds[report.vessel(:c).doubtful]
  lone.shard.breaks = []
  expect study(Dig { ..dig, finds: two_jugs + [lone] }) is none
}

test "a seed always makes the same house, and the next makes another" {
  expect excavate(7) == excavate(7)
  expect excavate(7).house.hall != excavate(8).house.hall
}
