import ../past/jug { handle_width }
import ../picture/path
import ../picture/sketch { Pose, Surface }
import ../study/report { Entry }

// Every inside is painted before any outside, so the far wall of a jug is behind the near one.
pub view Shards(entries: List<Entry>, poses: List<Pose>) {
  live in_turn = entries.map(entry => entry.id).sorted_by(id => entries[id].turn)
  live handled = @in_turn.filter(id => not entries[id].shard.handle.is_empty())

  <Shading/>
  for surface in Surface.all {
    <g class={surface.name}>
      if surface == :inside {
        for id in @handled {
          <Handle entry={entries[id]} pose={poses[id]} is_near={false}/>
        }
      }
      for id in @in_turn {
        <Piece entry={entries[id]} pose={poses[id]} surface={surface}/>
      }
    </g>
  }
  for id in @handled {
    <Handle entry={entries[id]} pose={poses[id]} is_near={true}/>
  }
}

// A sketch is measured from the middle of its jug, so one gradient shades a whole jug smoothly.
view Shading() {
  <defs>
    <radialGradient
      id="outer-clay"
      gradientUnits="userSpaceOnUse"
      cx="-45"
      cy="-40"
      r="205"
      gradientTransform="scale(1 1.35)"
    >
      <stop offset="0" stop-color="#f0bf8c"/>
      <stop offset="0.5" stop-color="#d8965d"/>
      <stop offset="1" stop-color="#8f5230"/>
    </radialGradient>
    <linearGradient id="inner-clay" gradientUnits="userSpaceOnUse" x1="-130" x2="130" y1="0" y2="0">
      <stop offset="0" stop-color="#42241a"/>
      <stop offset="1" stop-color="#7d4830"/>
    </linearGradient>
  </defs>
}

pub fn details(entry: Entry) -> Text {
  "No. {entry.number()}: {entry.weight} g, {entry.thickness.to_fixed(1)} mm thick, radius {entry.curve} mm"
}

view Piece(entry: Entry, pose: Pose, surface: Surface) {
  live facing = pose.facing
  live clay = path.polygons(@facing.visible(entry.shard.outline, surface))
  live paint = path.polygons(entry.shard.paint.flat_map(shape => @facing.visible(shape, :outside)))

  if not @clay.is_empty() {
    <g
      class="shard"
      data-shard={entry.number()}
      data-tip={details(entry)}
      transform={pose.transform(entry.shard)}
    >
      <path class="clay" d={@clay}/>
      if surface == :outside { <path class="paint" d={@paint}/> }
      <path class="crack" d={@clay}/>
    </g>
  }
}

view Handle(entry: Entry, pose: Pose, is_near: Bool) {
  if (pose.facing.spin.cos() > 0.0) == is_near {
    line = path.line(pose.facing.project(entry.shard.handle))
    <g class="handle" transform={pose.transform(entry.shard)}>
      <path d={line} stroke="#8f5230" stroke-width={handle_width}/>
      <path d={line} stroke="#d8965d" stroke-width="11"/>
    </g>
  }
}
