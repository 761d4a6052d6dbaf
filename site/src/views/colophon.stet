import ../state/address
import ../state/history
import ../story/link { HouseNumber }
import ../study/spray { friction }
import ./register { Register }

pub view Colophon() {
  var wanted: HouseNumber? = none
  var is_register_open = false

  task uncover_linked_appendix {
    run while history.arriving_at == :appendix

    @is_register_open = false
  }

  fn dig() {
    number = @wanted else return
    Window.focus("title")
    address.open_house(number)
  }

  <footer>
    <p class="label">"Note on method"</p>
    <p>
      "The house is invented, and the arithmetic is not. Three jugs were broken, and their shards "
      "were shuffled and then matched by their edges alone. Each path is the long axis of one "
      "jug's pins. The speeds assume a friction of {friction} between clay and floor. "
      "The address keeps your second opinion."
    </p>
    <button on.click={@is_register_open = true}>"Open the register of finds"</button>
    <p>"There are other houses."</p>
    <form on.submit={dig()}>
      <input
        aria-label="House number"
        placeholder="House number"
        inputmode="numeric"
        value={edit @wanted}
      />
      <button class="primary" disabled={@wanted is none}>"Dig"</button>
    </form>
  </footer>
  if @is_register_open { <Register on.close={@is_register_open = false}/> }
}
