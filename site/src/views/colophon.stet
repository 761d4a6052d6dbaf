import ../reading { HouseNumber }
import ../study/spray { friction }

pub view Colophon() {
  var wanted: HouseNumber? = none

  <footer>
    <p class="label">"Note on method"</p>
    <p>
      "The house is invented, and the arithmetic is not. Three jugs were broken, and their shards "
      "were shuffled and then matched by their edges alone. Each path is the long axis of one "
      "jug's pins. The speeds assume a friction of {friction} between clay and floor."
    </p>
    <p>"There are other houses."</p>
    <form on.submit={if @wanted is some(number) { reading.open_house(number) }}>
      <label>"House number" <input inputmode="numeric" value={edit @wanted}/></label>
      <button class="primary" disabled={@wanted is none}>"Dig"</button>
    </form>
  </footer>
}
