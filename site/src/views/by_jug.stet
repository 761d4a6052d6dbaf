import ../study/report { Letter }

// A caption's line for each jug.
pub view ByJug(lines: List<(Letter, Text)>) {
  <ul>
    for (letter, line) in lines key letter {
      <li><b class="jug-{letter.name}">"Jug {letter.text}"</b>" {line}"</li>
    }
  </ul>
}
