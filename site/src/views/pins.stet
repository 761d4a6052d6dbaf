import ../geometry { Point }
import ../picture/camera { Lens }
import ../picture/path
import ../picture/heads { catchment, pin_heads, pin_radius }
import ../story/reader { Reader }
import ../story/threads { Thread, tied }
import ../study/report { Letter, Report }
import ./shards { details }

// A pin takes its jug's color when its shard is placed.
pub view Pins(report: Report, lens: Lens, reader: Reader) {
  live heads = pin_heads(report, lens)

  <path
    class="stems"
    d={report.entries.map(entry => path.line([lens.on_floor(entry.at), @heads[entry.id]])).join("")}
  />
  for letter in Letter.all {
    threads = tied(report, reader, letter).map(join => Thread.of(report, reader, join))
    faint =
      threads.filter(thread => reader.left_out.has(thread.from) or reader.left_out.has(thread.to))
    <path
      class="threads jug-{letter.name}"
      d={strung(threads.filter(thread => not faint.has(thread)), @heads)}
    />
    if not faint.is_empty() {
      <path class="faint-threads jug-{letter.name}" d={strung(faint, @heads)}/>
    }
  }
  for id, head in @heads key id {
    <circle
      class="pin jug-{report.entries[id].jug.name}"
      class.placed={reader.sees_placed(report, id)}
      class.left-out={reader.left_out.has(id)}
      data-shard={report.entries[id].number()}
      cx={head.x.round_to(1)}
      cy={head.y.round_to(1)}
      r={pin_radius(report.entries[id].weight, lens, reader.position)}
    />
  }
}

// These can't be seen. They give the measurements of whichever pin a click there would change.
pub view Catchments(report: Report, lens: Lens, reach: F64) {
  live heads = pin_heads(report, lens)

  for entry in report.entries {
    <path
      class="catchment"
      data-tip={details(entry)}
      d={path.polygons([catchment(@heads, entry.id, reach)])}
    />
  }
}

fn strung(threads: [Thread], heads: [Point]) -> Text {
  threads
    .map(thread => {
      start = heads[thread.from]
      path.line([start, start.mix(heads[thread.to], thread.share)])
    })
    .join("")
}
