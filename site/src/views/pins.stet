import ../geometry { Point }
import ../picture/camera { Lens }
import ../picture/path
import ../study/report { Report }

const pin_height = 0.42

fn pinhead(lens: Lens, at: Point) -> Point { lens.on_floor(at) + lens.up * pin_height }

pub view Pins(report: Report, lens: Lens) {
  live stems =
    report.entries.map(entry => path.line([lens.on_floor(entry.at), pinhead(lens, entry.at)]))

  <path class="stems" d={@stems.join("")}/>
  for entry in report.entries {
    head = pinhead(lens, entry.at)
    <circle
      class="pin"
      data-shard={entry.number()}
      cx={head.x.round_to(1)}
      cy={head.y.round_to(1)}
      r={1.0 + lens.zoom * 0.04}
    />
  }
}
