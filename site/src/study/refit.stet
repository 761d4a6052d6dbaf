// Matches broken edges by their measurements alone.

// One broken edge of a shard, in tenths of a millimeter. `kinks` says how far it strays to the left
// of a straight line, at each bend along it.
pub data Edge { shard: Size, length: Int, kinks: List<Int> }

// The other side of a break is walked from the other end, and juts out wherever this side is
// hollow.
pub spec fn are_mirrored(one: Edge, other: Edge) -> Bool {
  one.shard != other.shard
    and one.length == other.length
    and one.kinks.size == other.kinks.size
    and every i in 0..one.kinks.size { one.kinks[i] + other.kinks[one.kinks.size - 1 - i] == 0 }
}

pub fn fits(one: Edge, other: Edge) -> Bool {
  claim result == are_mirrored(one, other)
  claim never panics

  count = one.kinks.size
  if one.length != other.length or one.shard == other.shard or count != other.kinks.size {
    return false
  }

  for i in 0..count {
    if one.kinks[i].checked_add(other.kinks[count - 1 - i]) != 0 { return false }
  }

  true
}

// Edge `i` was broken from edge `mates[i]`.
pub type Refit { pub readonly edges: List<Edge>, pub readonly mates: List<Int> }
  claim @mates.size == @edges.size
  claim every i in 0..@mates.size { 0 <= @mates[i] < @edges.size }
  // Each edge fits its mate, and no other edge in the house.
  claim every i in 0..@edges.size {
    every j in 0..@edges.size { fits(@edges[i], @edges[j]) == (j == @mates[i]) }
  }

spec fn has_one_mate(edge: Edge, edges: [Edge]) -> Bool {
  any mate in 0..edges.size {
    every j in 0..edges.size { fits(edge, edges[j]) == (j == mate) }
  }
}

// Tries every edge against every other. Gives none if any fits nowhere, or in several places.
pub fn Refit.of(edges: [Edge]) -> Refit? {
  claim (result is not none) == every edge in edges { has_one_mate(edge, edges) }
  claim if result is some(refit) { refit.edges == edges }

  var mates = List<Int>()
  for edge in edges { mates.push(try only_mate(edge, edges)) }
  Refit { edges, mates }
}

fn only_mate(edge: Edge, edges: [Edge]) -> Int? {
  claim (result is not none) == has_one_mate(edge, edges)
  claim if result is some(mate) {
    0 <= mate < edges.size and every j in 0..edges.size { fits(edge, edges[j]) == (j == mate) }
  }

  first = try edges.find_where(other => fits(edge, other))
  last = try edges.find_last_where(other => fits(edge, other))
  if first == last { first } else { none }
}

pub fn Refit.edges_of(self, shard: Int) -> List<Edge> { @edges.filter(edge => edge.shard == shard) }

// Whether some break is the longest of both its shards.
pub fn Refit.has_shared_longest_break(self) -> Bool {
  @mates.size.any_below(i => @is_longest_of_shard(i) and @is_longest_of_shard(@mates[i]))
}

fn Refit.is_longest_of_shard(self, i: Int) -> Bool {
  not @edges.size.any_below(
    j => j != i and @edges[j].shard == @edges[i].shard and @edges[j].length >= @edges[i].length
  )
}

// Whether an edge meets any side of the gap that's left when the shard `missing` is taken out.
pub fn Refit.meets_gap(self, edge: Edge, missing: Int) -> Bool {
  @edges.size.any_below(i => @edges[i].shard == missing and fits(@edges[@mates[i]], edge))
}

// Whether every broken edge of `piece` meets a side of that gap.
pub fn Refit.fills_gap(self, piece: Int, missing: Int) -> Bool {
  // A shard fits the place that it came from, and no other.
  claim result == (piece == missing and any edge in @edges { edge.shard == piece })

  @edges.any(edge => edge.shard == piece)
    and @edges.all(edge => edge.shard != piece or @meets_gap(edge, missing))
}

// Two shards that were broken from each other. They make one join, however many breaks they share.
pub data Join { first: Size, second: Size }

pub spec fn Refit.share_a_break(self, one: Int, other: Int) -> Bool {
  any i in 0..@edges.size { @edges[i].shard == one and @edges[@mates[i]].shard == other }
}

// Whether these are the joins that the edges make, each listed once.
pub spec fn Refit.makes(self, joins: [Join]) -> Bool {
  none_made_up = every join in joins { @share_a_break(join.first, join.second) }
  none_missed = every i in 0..@edges.size {
    are_joined(joins, @edges[i].shard, @edges[@mates[i]].shard)
  }

  none_twice = every i, join in joins { join.first < join.second and not joins[..i].has(join) }
  none_made_up and none_missed and none_twice
}

pub spec fn are_joined(joins: [Join], one: Size, other: Size) -> Bool {
  joins.has(Join { first: one, second: other }) or joins.has(Join { first: other, second: one })
}

pub fn Refit.joins(self) -> List<Join> {
  claim @makes(result)

  // Each break is met from both sides, so it's enough to take it from the lower shard.
  prove every i in 0..@edges.size { @mates[@mates[i]] == i }

  var joins = List<Join>()
  for i, mate in @mates {
    invariant every done in 0..i {
      (first, second) = (@edges[done].shard, @edges[@mates[done]].shard)
      if first < second { joins.has(Join { first, second }) }
    }

    join = Join { first: @edges[i].shard, second: @edges[mate].shard }
    if join.first < join.second and not joins.has(join) { joins.push(join) }
  }

  joins
}

// Whether no join is pulled apart when each shard is put in the pile `piles[shard]`.
pub spec fn parts_no_join(piles: [Int], joins: [Join]) -> Bool {
  every join in joins { piles.get(join.first) == piles.get(join.second) }
}

// Gives each of `count` shards a label, which it shares with all that it's joined to.
pub fn group_labels(count: Size, joins: [Join]) -> List<Int> {
  require every join in joins { join.first < count and join.second < count }
  claim result.size == count

  // A thread never runs from one jug to another.
  claim every join in joins { result[join.first] == result[join.second] }

  // Shards only share a label if they hang together: they can't be parted without undoing a join.
  claim every piles: List<Int> {
    if piles.size == count and parts_no_join(piles, joins) {
      every one in 0..count {
        every other in 0..count {
          if result[one] == result[other] { piles[one] == piles[other] }
        }
      }
    }
  }

  var labels: List<Int> = List.filled_by(count, shard => shard)
  for join in joins {
    (kept, merged) = (labels[join.first], labels[join.second])
    labels = labels.map(label => if label == merged { kept } else { label })
  }

  labels
}
