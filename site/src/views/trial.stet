import ../picture/camera { stage_height, stage_width }
import ../picture/path
import ../picture/trial { shelf_place }
import ../state/gliding
import ../state/reading
import ../state/trying
import ../study/report { Letter }
import ./shards { details }

// A ring around each doubtful shard.
pub view Shelf() {
  for slot, piece in reading.dug.doubtful() key slot {
    if reading.reader.fitted.has(piece) { continue }
    at = shelf_place(slot)
    <g class="slot" class.in-hand={trying.in_hand == piece}>
      <circle cx={at.x} cy={at.y} r="60"/>
      <text x={at.x} y={at.y + 66.0} dy="0.8em">"No. {reading.dug.entries[piece].number()}"</text>
    </g>
  }
}

// A bright edge keeps the shard that's in hand from being lost against a jug.
pub view InHand() {
  piece = trying.in_hand else return
  entry = reading.dug.entries.get(piece) else return
  pose = gliding.shard_poses[piece]

  <path
    id="in-hand"
    d={path.polygons(pose.facing.visible(entry.shard.outline, :outside))}
    transform={pose.transform(entry.shard)}
  />
}

// These follow the doubtful shards. They're HTML, because a finger on part of an SVG can't be kept
// from scrolling the page.
pub view Grips() {
  for piece in reading.dug.doubtful() {
    if reading.reader.fitted.has(piece) { continue }
    at = gliding.shard_poses[piece].at
    <div
      class="grip"
      data-shard={reading.dug.entries[piece].number()}
      data-tip={if reading.reader.carried is none { details(reading.dug.entries[piece]) }}
      style.left="{at.x / stage_width * 100.0}%"
      style.top="{at.y / stage_height * 100.0}%"
      on.pointerdown={
        // The stage would capture the pointer, and the cursor would no longer be a hand.
        event.stop_propagation()
        if event.button == 0 { trying.pick_up(event.id, piece) }
      }
      on.pointermove={}
    ></div>
  }
}

// The same trial, for someone who'd rather not drag. A button that's spent is only marked as
// disabled, so that it can keep the focus.
pub view TrialButtons() {
  fn try_in(jug: Letter) {
    tried = trying.in_hand
    trying.try_in(jug)
    if trying.in_hand is some(next) and next != tried { Window.focus("piece-{next}") }
  }

  <div class="controls">
    <span>"Try"</span>
    <div role="group" aria-label="Doubtful piece">
      for piece in reading.dug.doubtful() {
        <button
          id="piece-{piece}"
          class="small"
          aria-pressed={trying.in_hand == piece}
          aria-disabled={reading.reader.fitted.has(piece)}
          on.click={trying.choose(piece)}
        >
          "No. {reading.dug.entries[piece].number()}"
        </button>
      }
    </div>
    <span>"in"</span>
    <div role="group" aria-label="Jug to try it in">
      for jug in Letter.all {
        <button
          class="small"
          aria-label="Try it in Jug {jug.text}"
          aria-disabled={reading.reader.has_closed(reading.dug, jug)}
          on.click={try_in(jug)}
        >
          "Jug {jug.text}"
        </button>
      }
    </div>
  </div>
  <p id="outcome" role="status">{reading.reader.outcome(reading.dug)}</p>
}
