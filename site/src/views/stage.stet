import ../picture/camera { stage_height, stage_width }
import ../picture/poses { Layout, poses_at }
import ../picture/shots { camera_at }
import ../picture/stands { mending_place }
import ../reading
import ../story/timeline { Chapter, eased, presence, progress }
import ../study/report { Letter }
import ./charts { CurveAxis, ThicknessAxis, TrayMarks }
import ./model { Model }
import ./pins { Pins }
import ./shards { Shards }

// The picture that stays in place while the captions scroll past.
pub view Stage() {
  live lens = camera_at(reading.dug.house, reading.position).lens()
  live layout = Layout.of(reading.dug)
  live placed = poses_at(reading.dug, @layout, @lens, reading.position)

  <div class="stage">
    <svg
      id="stage"
      viewBox="0 0 {stage_width} {stage_height}"
      role="img"
      aria-label="A roofless house in white card, and the shards from its floor, as the captions describe them"
    >
      <Model house={reading.dug.house} lens={@lens}/>
      <Dusk/>
      <During first={:thickness} last={:curve}><ThicknessAxis chart={@layout.charts}/></During>
      <During first={:curve} last={:curve}>
        <CurveAxis chart={@layout.charts} entries={reading.dug.entries}/>
      </During>
      <Shards entries={reading.dug.entries} poses={@placed}/>
      <During first={:edge} last={:edge}><TrayMarks shown={@layout.tray}/></During>
      <Pins report={reading.dug} lens={@lens} position={reading.position}/>
      <During first={:joins} last={:jugs}><JugNames/></During>
    </svg>
  </div>
}

// Fades its children in for one chapter, and out after another.
view During(first: Chapter, last: Chapter, children: view()) {
  live opacity = presence(reading.position, first, last)

  if @opacity > 0.0 { <g opacity={@opacity}>children()</g> }
}

// While the jugs are mended, the hill is put in shadow to give them a dark ground.
view Dusk() {
  live depth = eased(progress(reading.position, :joins), end: 0.6)
    - eased(progress(reading.position, :sprays), end: 0.6)

  <linearGradient id="dusk" gradientUnits="userSpaceOnUse" x1="0" x2="0" y1="490" y2="640">
    <stop offset="0"/>
    <stop offset="0.3" stop-opacity="0.85"/>
    <stop offset="0.75" stop-opacity="0.15"/>
    <stop offset="1" stop-opacity="0"/>
  </linearGradient>
  if @depth > 0.0 {
    <rect x="-2000" y="-1000" width="5000" height="1640" fill="url(#dusk)" fill-opacity={@depth}/>
  }
}

view JugNames() {
  for letter in Letter.all {
    at = mending_place(letter)
    <text class="name jug-{letter.name}" x={at.x} y={at.y + 128.0}>"Jug {letter.text}"</text>
  }
}
