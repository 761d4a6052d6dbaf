import ../geometry { Point }
import ../picture/camera { Lens }
import ../picture/stands { arrow_tip, carrier_size }
import ../study/opinion { Opinion }
import ../study/report { Letter, Report }
import ./figure { Figure }

fn arrow(lens: Lens, from: Point, to: Point) -> Text {
  back = (from - to).normalize_or_zero() * 0.3
  aside = back.perpendicular() * 0.5
  lens.floor_line([from, to]) + lens.floor_line([to + back + aside, to, to + back - aside])
}

pub view Arrows(opinion: Opinion, lens: Lens) {
  for jug in Letter.all {
    spray = opinion.spray(jug)
    shape = arrow(lens, spray.start, arrow_tip(spray))
    <path class="casing" d={shape}/>
    <path class="arrow jug-{jug.name}" d={shape}/>
  }
}

// A north point and a scale bar, on the side of the hall that has the fewest finds.
pub view Compass(report: Report, lens: Lens) {
  house = report.house
  center = house.hearth + Point { x: 0.0, y: 2.2 }
  letter = lens.on_floor(center + house.north * 0.8)
  bar = center + Point { x: 0.0, y: 1.4 }
  half = Point { x: 0.5, y: 0.0 }

  <path
    id="north"
    class="ink"
    d={arrow(lens, center - house.north * 0.5, center + house.north * 0.5)}
  />
  <text x={letter.x} y={letter.y} dy="0.35em">"N"</text>
  <path id="scale-bar" class="ink" d={lens.floor_line([bar - half, bar + half])}/>
  <text x={lens.on_floor(bar).x} y={lens.on_floor(bar).y} dy="1.2em">"1 m"</text>
}

pub view Carriers(report: Report, lens: Lens) {
  for vessel in report.vessels {
    <g class="jug-{vessel.letter.name}">
      <Figure
        at={lens.on_floor(vessel.spray.start)}
        size={carrier_size(report, vessel.spray, lens)}
        stance={:running}
      />
    </g>
  }
}
