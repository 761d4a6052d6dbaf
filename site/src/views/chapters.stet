import ../state/address
import ../state/reading
import ../state/scrolling
import ../story/captions { caption }
import ../story/timeline { Chapter, eased, passage_at, progress }
import ./appendix { AppendixButtons, Findings }
import ./by_jug { ByJug }
import ./trial { TrialButtons }

pub view Chapters() {
  <div id="story">
    for chapter in Chapter.all { <Section chapter={chapter}/> }
  </div>
}

view Section(chapter: Chapter) {
  live words = caption(reading.dug, chapter)

  live opacity = match chapter {
    // The last plate's caption waits until the model is out of the way.
    :room => eased(progress(reading.position, :room), start: 0.75)

    // With reduced motion, this is scrolled into the window while that plate still stands.
    :appendix => eased(progress(reading.position, :appendix), end: 0.3)
    else => 1.0
  }

  <section id="chapter-{chapter.name}">
    <div class="caption" style.opacity={@opacity}>
      if chapter == :site {
        if address.is_house_missing {
          <p class="missing" role="alert">
            "This link's house could not be found. This is house 1."
          </p>
        }
        <p class="label">"Report on House {address.house_number}"</p>
        <h1 id="title" tabindex="-1">{@words.title}</h1>
      } else {
        <p class="label">
          if chapter == :appendix { "Appendix" } else { "Plate {Int(chapter)}" }
        </p>

        // A link puts the focus here, or Tab would lead back through the trial and lose its pins.
        <h2 id="heading-{chapter.name}" tabindex={if chapter == :appendix { -1 }}>
          {@words.title}
        </h2>
      }
      <p class="text">{@words.text}</p>
      if not @words.by_jug.is_empty() { <ByJug lines={@words.by_jug}/> }
      if not @words.remark.is_empty() { <p class="remark">{@words.remark}</p> }
      if chapter == :trial { <TrialButtons/> }
      if chapter == :appendix {
        <AppendixButtons/>
        <Findings/>
      }
      if chapter == :site { <p class="label cue">"Scroll to begin ↓"</p> }
    </div>
  </section>
}

// A mark for each chapter, down the edge of the window.
pub view Contents() {
  live current = passage_at(reading.position).nearer()

  <nav aria-label="Chapters">
    for chapter in Chapter.all {
      <button
        class="plain"
        aria-label={caption(reading.dug, chapter).title}
        aria-current={if chapter == @current { "step" }}
        on.click={scrolling.show(chapter)}
      ></button>
    }
  </nav>
}
