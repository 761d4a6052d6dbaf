import ./geometry { span }
import ./picture/camera { Camera }
import ./picture/card { board }
import ./study/report { excavate }
import ./views/model { Model }

live dug = excavate(1)

live lens =
  Camera.framing(board(@dug.house), span(0.0, 1000.0), span(100.0, 900.0), 24.0, 40.0).lens()

view Page() {
  <main class="dark">
    <svg
      class="stage"
      viewBox="0 0 1000 900"
      role="img"
      aria-label="A roofless house in white card"
    >
      <Model house={@dug.house} lens={@lens}/>
    </svg>
  </main>
}
