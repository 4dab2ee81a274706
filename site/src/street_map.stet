// The dialog for choosing a street.
import icons { Icon }
import storage
import time
import widgets/dialog
import ./address { Address }
import ./kept
import ./picture/rosette { Prize }
import ./progress
import ./puzzle { rosette_for }
import ./session
import ./village

pub view StreetMap(on.close) {
  var today = time.date(Clock.now() + 1m * Window.utc_offset_minutes())

  <dialog.Dialog class="map" aria-label="The village" on.close={on.close()}>
    <header>
      <h2>"The village"</h2>
      <button on.click={on.close()}>"Close"</button>
    </header>
    <ol>
      for number in 1..=village.size {
        <li><Sign address={:village(number)} on.choose={on.close()}>"{number}"</Sign></li>
      }
    </ol>
    <h3>"Further afield"</h3>
    <ul>
      <li>
        <Sign address={:daily(@today)} on.choose={on.close()}>
          <Icon name={icons.calendar_days}/>
        </Sign>
      </li>
      <li>
        <button
          class="sign plain"
          on.click={
            session.open_a_surprise()
            on.close()
          }
        >
          <span class="label"><Icon name={icons.dices}/></span>
          <span class="words">
            <strong>"Surprise me"</strong><small>"A new street every time"</small>
          </span>
        </button>
      </li>
    </ul>
  </dialog.Dialog>
}

view Sign(address: Address, on.choose, children: view()) {
  live street = address.puzzle()
  live best = progress.best(address, @street.par())
  var is_in_progress = kept.is_in_progress(address, @street.street)
  live other_tabs = storage.watch(kept.key_of(address.slug()), on.outside_change: look_again())

  fn look_again() {
    @is_in_progress = kept.is_in_progress(address, @street.street)
  }

  <a
    class="sign"
    href="#{address.slug()}"
    aria-current={if address == session.location { "page" }}
    on.click={on.choose()}
  >
    <span class="label">children()</span>
    <span class="words">
      <strong>
        if address is :daily(_) { "Street of the day" } else { {@street.name} }
      </strong>
      <small>
        "{@street.street.size()} houses · par {@street.par()}"
        if @best is some(moves) { " · best {moves}" }
        if @is_in_progress { " · " <span class="in-progress">"in progress"</span> }
      </small>
    </span>
    if @best is some(moves) {
      <span class="prize"><Prize rosette={rosette_for(moves, @street.par())}/></span>
    }
  </a>
}
