// Breaks a jug's chart into cells. Each cell is the clay that's nearest to one site, and the crack
// between two cells is then roughened in the same way on both sides.
import math { pi }
import random { Rng }
import vectors { vec2 }
import ../geometry { Point, clipped, full_turn, rectangle, span, wrapped }
import ./chance { between, wobble }
import ./jug { Jug }

const kinks_in_a_crack = 5

// A crack is shared with one other cell. The rest of the outline is rim, or the base's center.
pub data Cell { outline: List<Point>, cracks: List<List<Point>> }

// The chart wraps around, so each site is also seen a turn to the left and a turn to the right.
data Neighbor { index: Int, site: Point }

pub fn fracture(edit rng: Rng, jug: Jug, count: Int) -> List<Cell> {
  sites = scatter_sites(edit rng, jug, count)
  roughness = rng.next()
  List.filled_by(sites.size, index => cell_around(index, sites, jug.rim().level, roughness))
}

// The first sites keep the base and the neck from coming away as whole rings.
fn scatter_sites(edit rng: Rng, jug: Jug, count: Int) -> List<Point> {
  (lower_root, upper_root) = jug.handle_roots()
  var sites: List<Point> = [lower_root.mix(upper_root, 0.5)]
  for i in 1..=3 {
    sites.push(vec2(F64(i) * full_turn / 4.0 + wobble(edit rng, 0.25), jug.level_at(0.94)))
    sites.push(vec2((F64(i) - 0.5) * full_turn / 3.0 + wobble(edit rng, 0.25), jug.level_at(0.01)))
  }

  while sites.size < count {
    // Taking the roomiest of several tries avoids slivers.
    tries =
      List.filled_by(9, _ => random_site(edit rng, jug)).filter(site => spares_handle(jug, site))
    if tries.max_by(site => room_around(site, sites, jug)) is some(best) { sites.push(best) }
  }

  sites
}

fn random_site(edit rng: Rng, jug: Jug) -> Point {
  angle = between(edit rng, 0.0, full_turn)
  vec2(angle, jug.level_at(between(edit rng, 0.06, 0.85)))
}

// Both ends of the handle have to stay on the first site's shard.
fn spares_handle(jug: Jug, site: Point) -> Bool {
  (lower, upper) = jug.handle_roots()
  reach = (upper - lower).length() / 2.0 + 0.15
  [lower, upper].all(root => (vec2(wrapped(site.x), site.y) - root).length() > reach)
}

fn room_around(site: Point, sites: [Point], jug: Jug) -> F64 {
  nearest = sites.map(other => vec2(wrapped(other.x - site.x), other.y - site.y).length()).min()
  (nearest else 0.0) * jug.spot(site).ring.radius
}

fn cell_around(index: Int, sites: [Point], rim_level: F64, roughness: u64) -> Cell {
  own = Neighbor { index, site: sites[index] }
  others = neighbors_of(index, sites)
  var corners = rectangle(span(own.site.x - pi, own.site.x + pi), span(0.0, rim_level))
  for other in others {
    corners = clipped(corners, own.site.mix(other.site, 0.5), own.site - other.site)
  }

  var cell = Cell { outline: [], cracks: [] }
  for i, from in corners {
    to = corners[(i + 1) % corners.size]
    middle = from.mix(to, 0.5)
    distance = (own.site - middle).length()
    if others.first_where(other => (other.site - middle).length().is_near(distance, 1e-9))
        is some(across) {
      crack = roughened(from, to, own, across, roughness)
      cell.outline.extend(crack[..crack.size - 1])
      cell.cracks.push(crack)
    } else {
      cell.outline.push(from)
    }
  }

  cell
}

fn neighbors_of(own: Int, sites: [Point]) -> List<Neighbor> {
  var neighbors = List<Neighbor>()
  for index, site in sites {
    if index == own { continue }
    for turn in [-full_turn, 0.0, full_turn] {
      neighbors.push(Neighbor { index, site: site + vec2(turn, 0.0) })
    }
  }

  neighbors
}

// Each kink leans toward one of the two sites, so cracks never cross. The cell with the higher
// index walks the same crack from its other end and its other side.
fn roughened(
  from: Point,
  to: Point,
  own: Neighbor,
  across: Neighbor,
  roughness: u64,
) -> List<Point> {
  var rng =
    random.stream(roughness, min(own.index, across.index) * 1000 + max(own.index, across.index))
  drawn = List.filled_by(kinks_in_a_crack, _ => wobble(edit rng, 0.075))
  leans = if own.index < across.index { drawn } else { drawn.reversed().map(lean => -lean) }

  var crack: List<Point> = [from]
  for i, lean in leans {
    straight = from.mix(to, F64(i + 1) / F64(kinks_in_a_crack + 1))
    toward = (if lean > 0.0 { own.site } else { across.site }) - straight
    reach = min((to - from).length(), 1.0) / toward.length()
    crack.push(straight + toward * min(lean.abs() * reach, 0.5))
  }

  crack + [to]
}
