import page
import vectors { vec2 }
import ../geometry { Point }
import ../picture/camera { stage_height, stage_width }
import ../picture/lettering { FontSize, legible_size, smallest_font }
import ../picture/heads { reach_on_stage }
import ../picture/stands { stand_at }
import ../state/counting
import ../state/gliding
import ../state/reading
import ../state/trying
import ../story/timeline { Chapter, eased, is_appendix_open, is_trial_open, presence, progress }
import ../study/report { Letter }
import ./appendix { Refusal }
import ./charts { CurveAxis, ThicknessAxis, TrayMarks }
import ./ending { BackTracks, BlankStretch, FaintRing, Plan }
import ./model { Model }
import ./pins { Catchments, Pins }
import ./shards { Shards }
import ./sprays { Arrows, Carriers, Compass }
import ./trial { Grips, InHand, Shelf }

// The picture stays in place while the captions scroll past.
pub view Stage() {
  var pressed_at = Point.zero()

  // The browser sends no click after a swipe, but it does after a mouse has been dragged. A click's
  // own place is rounded to a pixel, so the press's is used.
  fn click(at: Point, reach: F64) {
    if (at - @pressed_at).length() < reach / 2.0 { counting.tap(@pressed_at, reach) }
  }

  <div class="stage">
    <div
      class="frame"
      role="presentation"
      on.pointerdown={
        @pressed_at = on_stage(event)
        if event.button == 0 { trying.press(event.id, @pressed_at) }
      }
      on.pointermove={trying.carry(event.id, on_stage(event))}
      on.pointerup={trying.release(event.id, on_stage(event))}
      on.pointercancel={trying.let_go(event.id)}
      on.click={click(on_stage(event), reach_on_stage(event.width))}
    >
      <Picture/>
      if is_trial_open(reading.position) { <Grips/> }
    </div>

    // This is on the picture, because pins can still be tapped when the caption has scrolled away.
    <Refusal class="on-stage"/>
  </div>
}

fn on_stage(event: PointerEvent) -> Point { vec2(event.x, event.y) * stage_width / event.width }

view Picture() {
  var least_font: FontSize = smallest_font
  var pixels = stage_width

  // The pins stand over the shards, until those have left the floor.
  live is_pinned = reading.position < Chapter.thickness.arrival()
  live traced = progress(reading.position, :meeting)

  task follow_width {
    await page.watch_rect("#stage", found => {
      stage = found else return
      @least_font = legible_size(stage.width.floor().to_int_clamped())
      @pixels = stage.width
    })
  }

  <svg
    id="stage"
    viewBox="0 0 {stage_width} {stage_height}"
    style.--least-font="{@least_font}px"
    role="img"
    aria-label="A roofless house in white card, and the shards from its floor, as the captions describe them"
  >
    <Site/>
    <Dusk/>
    <During first={:curve} last={:curve}>
      <CurveAxis chart={reading.layout.charts} entries={reading.dug.entries}/>
    </During>

    // These go under the pins, so that they don't hide which are left out.
    <During first={:appendix}>
      <g class="on-plan"><Arrows opinion={reading.opinion} lens={reading.lens}/></g>
    </During>
    if not @is_pinned {
      <Pins report={reading.dug} lens={reading.lens} reader={reading.reader}/>
    }
    <During first={:direction} last={:meeting}>
      <Arrows opinion={reading.opinion} lens={reading.lens}/>
    </During>
    <During first={:meeting} last={:meeting}>
      <BlankStretch report={reading.dug} lens={reading.lens}/>
    </During>
    <During first={:appendix}><FaintRing report={reading.dug} lens={reading.lens}/></During>
    if @traced > 0.0 {
      <BackTracks opinion={reading.opinion} lens={reading.lens} share={@traced}/>
    }
    <During first={:speed} last={:room}>
      <Carriers report={reading.dug} lens={reading.lens}/>
    </During>
    <During first={:site} last={:room}>
      <Shards entries={reading.dug.entries} poses={gliding.shard_poses}/>
    </During>
    if @is_pinned {
      <Pins report={reading.dug} lens={reading.lens} reader={reading.reader}/>
    }
    <During first={:trial} last={:trial}><InHand/></During>

    // This lettering comes last, so that no shard can hide it.
    <g class="outlined">
      <During first={:thickness} last={:curve}>
        <ThicknessAxis chart={reading.layout.charts}/>
      </During>
      <During first={:joins} last={:jugs}><JugNames/></During>
      <During first={:trial} last={:trial}><Shelf/></During>
    </g>
    <During first={:sprays} last={:direction}>
      <Compass report={reading.dug} lens={reading.lens}/>
    </During>
    <During first={:edge} last={:edge}>
      <TrayMarks shown={reading.layout.tray} font={@least_font}/>
    </During>
    if is_appendix_open(reading.position) {
      <Catchments report={reading.dug} lens={reading.lens} reach={reach_on_stage(@pixels)}/>
    }
  </svg>
}

// The model, which in the end is lifted off its plan.
view Site() {
  live lift = progress(reading.position, :room)

  if @lift > 0.0 {
    <Plan house={reading.dug.house} lens={reading.lens} share={@lift}/>
  }
  if @lift < 1.0 {
    <g
      transform="translate(0 {-2200.0 * @lift * @lift})"
      opacity={1.0 - eased(@lift, start: 0.55, end: 0.8)}
    >
      <Model house={reading.dug.house} figures={reading.layout.figures} lens={reading.lens}/>
    </g>
  }
}

// Fades its children in for one chapter, and out after the last, if there is one.
view During(first: Chapter, last: Chapter? = none, children: view()) {
  live opacity = presence(reading.position, first, last)

  if @opacity > 0.0 { <g opacity={@opacity}>children()</g> }
}

// While the jugs are mended, the hill is put in shadow to give them a dark ground.
view Dusk() {
  live depth = eased(progress(reading.position, :joins), end: 0.6)
    - eased(progress(reading.position, :sprays), end: 0.6)

  <linearGradient id="dusk" gradientUnits="userSpaceOnUse" x1="0" x2="0" y1="515" y2="640">
    <stop offset="0"/>
    <stop offset="0.3" stop-opacity="0.85"/>
    <stop offset="0.75" stop-opacity="0.15"/>
    <stop offset="1" stop-opacity="0"/>
  </linearGradient>
  if @depth > 0.0 {
    <rect x="-2000" y="-1000" width="5000" height="1640" fill="url(#dusk)" fill-opacity={@depth}/>
  }
}

view JugNames() {
  for letter in Letter.all {
    stand = stand_at(reading.dug, letter, reading.position)
    at = stand.at + vec2(0.0, 183.0 * stand.scale)
    <text class="name jug-{letter.name}" x={at.x} y={at.y}>"Jug {letter.text}"</text>
  }
}
