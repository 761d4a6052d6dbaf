import ../state/address
import ../state/reading
import ../state/scrolling
import ../story/captions { Caption, caption }
import ../story/timeline { Chapter, eased, passage_at, progress }
import ./appendix { AppendixButtons, Findings }
import ./by_jug { ByJug }
import ./trial { TrialButtons }

pub view Chapters() {
  <div id="story">
    for chapter in Chapter.all {
      match chapter {
        :site => <TitlePage/>
        :trial => <Plate chapter={chapter}><TrialButtons/></Plate>
        :room => <LastPlate/>
        :appendix => <Appendix/>
        else => <Plate chapter={chapter}/>
      }
    }
  </div>
}

view TitlePage() {
  live words = caption(reading.dug, :site)

  <Section chapter={:site}>
    if address.is_house_missing {
      <p class="missing caution" role="alert">
        "This link's house could not be found. This is house 1."
      </p>
    }
    <p class="label">"Report on House {address.house_number}"</p>
    <h1 id="title" tabindex="-1">{@words.title}</h1>
    <Prose words={@words}/>
    <p class="label cue">"Scroll to begin ↓"</p>
  </Section>
}

view Plate(chapter: Chapter, opacity: F64 = 1.0, children: view()) {
  live words = caption(reading.dug, chapter)

  <Section chapter={chapter} opacity={opacity}>
    <p class="label">"Plate {Int(chapter)}"</p>
    <h2 id="heading-{chapter.name}">{@words.title}</h2>
    <Prose words={@words}/>
    children()
  </Section>
}

// Its caption waits until the model is out of the way.
view LastPlate() {
  <Plate chapter={:room} opacity={eased(progress(reading.position, :room), start: 0.75)}/>
}

view Appendix() {
  live words = caption(reading.dug, :appendix)

  // With reduced motion, this is scrolled into the window while the last plate still stands.
  live opacity = eased(progress(reading.position, :appendix), end: 0.3)

  <Section chapter={:appendix} opacity={@opacity}>
    <p class="label">"Appendix"</p>

    // A link puts the focus here, or Tab would lead back through the trial and lose its pins.
    <h2 id="heading-appendix" tabindex="-1">{@words.title}</h2>
    <Prose words={@words}/>
    <AppendixButtons/>
    <Findings/>
  </Section>
}

// A chapter's share of the scroll, and the caption that stays in sight through it.
view Section(chapter: Chapter, opacity: F64 = 1.0, children: view()) {
  <section id="chapter-{chapter.name}">
    <div class="caption" style.opacity={opacity}>children()</div>
  </section>
}

view Prose(words: Caption) {
  <p class="text">{words.text}</p>
  if not words.by_jug.is_empty() { <ByJug lines={words.by_jug}/> }
  if not words.remark.is_empty() { <p class="remark">{words.remark}</p> }
}

// A mark for each chapter, down the edge of the window.
pub view Contents() {
  live current = passage_at(reading.position).nearer()

  <nav aria-label="Chapters">
    for chapter in Chapter.all {
      <button
        class="plain"
        aria-label={caption(reading.dug, chapter).title}
        aria-current={if chapter == @current { "step" }}
        on.click={scrolling.show(chapter)}
      ></button>
    }
  </nav>
}
