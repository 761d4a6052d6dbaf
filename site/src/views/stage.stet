import ../picture/camera { stage_height, stage_width }
import ../picture/poses { on_floor }
import ../picture/shots { camera_at }
import ../reading
import ./model { Model }
import ./pins { Pins }
import ./shards { Shards }

// The picture that stays in place while the captions scroll past.
pub view Stage() {
  live lens = camera_at(reading.dug.house, reading.position).lens()

  <div class="stage">
    <svg
      id="stage"
      viewBox="0 0 {stage_width} {stage_height}"
      role="img"
      aria-label="A roofless house in white card, and the shards from its floor, as the captions describe them"
    >
      <Model house={reading.dug.house} lens={@lens}/>
      <Shards
        entries={reading.dug.entries}
        poses={reading.dug.entries.map(entry => on_floor(entry, @lens))}
      />
      <Pins report={reading.dug} lens={@lens}/>
    </svg>
  </div>
}
