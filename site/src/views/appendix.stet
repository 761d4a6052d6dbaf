import ../state/address
import ../state/counting
import ../state/reading
import ../state/scrolling
import ../story/captions { opinion_words }
import ./by_jug { ByJug }

// A button that's spent is only marked as disabled, so that it can keep the focus.
pub view AppendixButtons() {
  // The browser may leave a button that's tabbed to under the picture, or in an unseen caption.
  <div class="buttons" on.keyup={if event.key == "Tab" { scrolling.show(:appendix) }}>
    <button
      class="small"
      aria-disabled={counting.telling_pin is none}
      on.click={counting.leave_out_telling_pin()}
    >
      "Leave out the most telling pin"
    </button>
    <button
      class="small"
      aria-disabled={reading.left_out.is_empty()}
      on.click={counting.put_all_back()}
    >
      "Put them all back"
    </button>
  </div>
}

pub view Findings() {
  live words = opinion_words(reading.dug, reading.opinion, reading.left_out)

  // The key keeps another house's ending from being read out as soon as it's opened.
  <div class="findings" role="status" key={address.house_number}>
    <ByJug lines={@words.by_jug}/>
    if @words.point is some(point) { <p class="point">{point}</p> }
    <p class="verdict">{@words.verdict}</p>
    if not reading.left_out.is_empty() {
      <p class="sr-only">
        "Left out: {reading.left_out.sorted().map(id => "No. {id + 1}").join(", ")}."
      </p>
    }
  </div>
}

pub view Refusal(...div) {
  <div role="status" ...>
    if reading.reader.refused is some(refused) {
      <p class="refusal caution">
        match refused {
          :pin_of(jug) => "Jug {jug.text} needs five pins."
          :link => "This link's pins could not be left out."
        }
      </p>
    }
  </div>
}
