import ../picture/charts { Charts }
import ../picture/lettering { FontSize }
import ../picture/path
import ../picture/tray { Tray }
import ../study/report { Entry, Letter }

pub view ThicknessAxis(chart: Charts) {
  (scale, y) = (chart.thickness, chart.baseline())

  <g id="thickness-axis">
    <line class="axis" x1={scale.places.from} x2={scale.places.to} y1={y} y2={y}/>
    for i, value in scale.ticks() key i {
      x = scale.place(value)
      <line class="axis" x1={x} x2={x} y1={y} y2={y + 7.0}/>
      <text class="tick" x={x} y={y + 32.0} text-anchor="middle">{value.to_fixed(1)}</text>
    }
    <text x={scale.places.to} y={y + 66.0} text-anchor="end">"Thickness, mm"</text>
  </g>
}

pub view CurveAxis(chart: Charts, entries: List<Entry>) {
  (scale, across) = (chart.curve, chart.thickness.places)

  <g id="curve-axis">
    for i, value in scale.ticks() key i {
      y = scale.place(value)
      <line class="grid" x1={across.from} x2={across.to} y1={y} y2={y}/>
      <text class="tick" x={across.from} y={y} dx="-0.85em" dy="0.3em" text-anchor="end">
        {value.to_fixed(0)}
      </text>
    }
    <text x={across.from - 45.0} y={scale.places.to - 30.0}>"Radius of curve, mm"</text>
    for heap in Letter.all {
      ring = chart.ring(entries, heap) else continue
      <ellipse cx={ring.center.x} cy={ring.center.y} rx={ring.radii.x} ry={ring.radii.y}/>
    }
  </g>
}

pub view TrayMarks(shown: Tray, font: FontSize) {
  live labeled = shown.labeled(font)

  <text x="48" y="36">"Longest break, mm"</text>
  for i, exhibit in shown.exhibits key i {
    <g class.pair={exhibit.is_pair()}>
      <path d={exhibit.lines.map(line => path.line(line)).join("")}/>
      if @labeled[i] {
        <text
          class="length"
          x={exhibit.label_at.x}
          y={exhibit.label_at.y}
          dy="0.95em"
          font-size={font}
          textLength={exhibit.label_width(font)}
          lengthAdjust="spacingAndGlyphs"
          text-anchor="middle"
        >
          {exhibit.label()}
        </text>
      }
    </g>
  }
}
