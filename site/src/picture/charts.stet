// The two charts, in which the shards themselves are the marks.
import vectors { vec2 }
import ../geometry { Point, Span, mean_point, span }
import ../study/report { Entry, Letter }
import ./sketch { Pose }

// Maps `values` to `places` on the stage, and has a tick at each `step`.
pub data Scale { values: Span, places: Span, step: F64 }

fn Scale.covering(values: [F64], places: Span, step: F64) -> Scale {
  range = Span.around(values).inset(-step / 10.0)
  rounded = span((range.from / step).floor() * step, (range.to / step).ceil() * step)
  Scale { values: rounded, places, step }
}

pub fn Scale.place(self, value: F64) -> F64 { @places.at(@values.share_of(value)) }

pub fn Scale.ticks(self) -> List<F64> {
  steps = (@values.length() / @step).round().to_int_clamped(low: 0, high: 100)
  List.filled_by(steps + 1, i => @values.from + F64(i) * @step)
}

pub data Charts { thickness: Scale, curve: Scale }

pub fn Charts.of(entries: [Entry]) -> Charts {
  Charts {
    thickness: Scale.covering(entries.map(entry => entry.thickness), span(100.0, 950.0), 0.5),
    curve: Scale.covering(entries.map(entry => F64(entry.curve)), span(560.0, 80.0), 20.0),
  }
}

pub fn Charts.baseline(self) -> F64 { @curve.places.from }

// A column holds two readings, such as 6.0 and 6.1 mm.
fn column_of(entry: Entry) -> Int { (entry.thickness * 10.0).round().to_int_clamped() / 2 }

// Stacks the shards in columns, with the heaviest at the bottom.
pub fn Charts.histogram(self, entries: [Entry]) -> List<Pose> {
  rows = entries.map(entry => F64(entries.count(other => is_beneath(other, entry))))
  row_height = min(-@curve.places.length() / (Span.around(rows).to + 1.0), 52.0)
  entries.map(entry => {
    x = @thickness.place(F64(column_of(entry)) * 0.2 + 0.05)
    Pose.flat(entry.shard, vec2(x, @baseline() - (rows[entry.id] + 0.6) * row_height), 0.36)
  })
}

fn is_beneath(one: Entry, other: Entry) -> Bool {
  column_of(one) == column_of(other) and (one.weight, one.id) > (other.weight, other.id)
}

fn Charts.point(self, entry: Entry) -> Point {
  vec2(@thickness.place(entry.thickness), @curve.place(F64(entry.curve)))
}

pub fn Charts.scatter(self, entries: [Entry]) -> List<Pose> {
  entries.map(entry => Pose.flat(entry.shard, @point(entry), 0.28))
}

pub data Ellipse { center: Point, radii: Point }

// A loose ring around most of a heap, unless it's empty.
pub fn Charts.ring(self, entries: [Entry], heap: Letter) -> Ellipse? {
  points = entries.filter_map(entry => if entry.heap == heap { @point(entry) } else { none })
  if points.is_empty() { return none }
  center = mean_point(points)
  variance = mean_point(points.map(point => (point - center) * (point - center)))
  Ellipse { center, radii: variance.map(F64.sqrt) * 1.4 + 14.0 }
}
