import ../picture/camera { stage_height, stage_width }
import ../picture/poses { Layout, poses_at }
import ../picture/shots { camera_at }
import ../reading
import ../story/timeline { Chapter, presence }
import ./charts { CurveAxis, ThicknessAxis, TrayMarks }
import ./model { Model }
import ./pins { Pins }
import ./shards { Shards }

// The picture that stays in place while the captions scroll past.
pub view Stage() {
  live lens = camera_at(reading.dug.house, reading.position).lens()
  live layout = Layout.of(reading.dug)
  live placed = poses_at(reading.dug, @layout, @lens, reading.position)

  <div class="stage">
    <svg
      id="stage"
      viewBox="0 0 {stage_width} {stage_height}"
      role="img"
      aria-label="A roofless house in white card, and the shards from its floor, as the captions describe them"
    >
      <Model house={reading.dug.house} lens={@lens}/>
      <During first={:thickness} last={:curve}><ThicknessAxis chart={@layout.charts}/></During>
      <During first={:curve} last={:curve}>
        <CurveAxis chart={@layout.charts} entries={reading.dug.entries}/>
      </During>
      <Shards entries={reading.dug.entries} poses={@placed}/>
      <During first={:edge} last={:edge}><TrayMarks shown={@layout.tray}/></During>
      <Pins report={reading.dug} lens={@lens}/>
    </svg>
  </div>
}

// Fades its children in for one chapter, and out after another.
view During(first: Chapter, last: Chapter, children: view()) {
  live opacity = presence(reading.position, first, last)

  if @opacity > 0.0 { <g opacity={@opacity}>children()</g> }
}
