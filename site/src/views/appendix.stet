import ../reading
import ../story/captions { second_opinion }
import ./by_jug { ByJug }

pub view Findings() {
  live words = second_opinion(reading.dug, [])

  // The key keeps another house's ending from being read out as soon as it's opened.
  <div class="findings" role="status" key={reading.house_number}>
    <ByJug lines={@words.by_jug}/>
    if @words.point is some(point) { <p class="point">{point}</p> }
    <p class="verdict">{@words.verdict}</p>
  </div>
}
