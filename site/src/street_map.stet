// The dialog for choosing a street.
import widgets/dialog
import ./address { Address }
import ./picture/rosette { Prize }
import ./progress
import ./puzzle { rosette_for }
import ./session
import ./village

pub view StreetMap(on.close) {
  <dialog.Dialog class="map" aria-label="The village" on.close={on.close()}>
    <header>
      <h2>"The village"</h2>
      <button on.click={on.close()}>"Close"</button>
    </header>
    <ol>
      for number in 1..=village.size {
        <li><Sign address={:village(number)} label="{number}" on.choose={on.close()}/></li>
      }
    </ol>
  </dialog.Dialog>
}

view Sign(address: Address, label: Str, on.choose) {
  live street = address.puzzle()
  live best = progress.best(address)

  <a
    class="sign"
    href="#{address.slug()}"
    aria-current={if address == session.location { "page" }}
    on.click={on.choose()}
  >
    <span class="label">{label}</span>
    <span class="words">
      <strong>{@street.name}</strong>
      <small>
        "{@street.street.size()} houses · par {@street.par()}"
        if @best is some(moves) { " · best {moves}" }
      </small>
    </span>
    if @best is some(moves) {
      <span class="prize"><Prize rosette={rosette_for(moves, @street.par())}/></span>
    }
  </a>
}
