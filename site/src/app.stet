import widgets/tooltips { Tooltips }
import ./state/address
import ./state/history { ArrivalRoom }
import ./views/chapters { Chapters, Contents }
import ./views/colophon { Colophon }
import ./views/stage { Stage }

view Page() {
  <main class="dark">
    <header>
      <span class="label">"House {address.house_number}"</span>
      <button class="small" on.click={address.open_another_house()}>"Another house"</button>
    </header>
    <Contents/>
    <Stage/>
    <Chapters/>
    <Colophon/>
    <ArrivalRoom/>
    <Tooltips popup_class="no-pointer"/>
  </main>
}
