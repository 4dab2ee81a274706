// What's shown once nobody is green.
import icons { Icon }
import ./picture/rosette { Prize }
import ./puzzle { rosette_for }
import ./repeats
import ./second_press
import ./session

pub view Verdict() {
  live par = session.puzzle.par()
  live rosette = rosette_for(session.moves, @par)

  <div class="verdict">
    <span class="prize"><Prize rosette={@rosette}/></span>
    <p>
      <strong>"Peace in {session.moves.with_noun("move", "moves")}!"</strong>
      if @rosette == :gold {
        "Gold. It can't be done in fewer."
      } else {
        "{@rosette.label}. Win in {@par.with_noun("move", "moves")} for gold."
      }
    </p>
  </div>
}

// A winning move gives this the focus. The key that won may still be down, and mustn't press it.
pub view NextStreet() {
  // After a step the focus stays where it is, since the next Enter is meant for another step.
  var takes_focus = not session.has_stepped_to_win

  if session.location.next() is some(next) {
    <a
      class="button primary"
      href="#{next.slug()}"
      autofocus={@takes_focus}
      on.keydown={repeats.ignore_held_key(event)}
      on.click={second_press.ignore_after_this_click()}
    >
      <Icon name={icons.arrow_right}/>"Next street"
    </a>
  } else {
    <button
      class="primary"
      autofocus={@takes_focus}
      on.keydown={repeats.ignore_held_key(event)}
      on.click={
        session.open_a_surprise()
        second_press.ignore_after_this_click()
      }
    >
      <Icon name={icons.dices}/>"Surprise me"
    </button>
  }
}

// The steps are primes, which scatter the petals well enough.
pub view Petals() {
  <div class="petals" aria-hidden="true">
    for i in 0..48 {
      <i
        style.left="{i * 37 % 100}%"
        style.animation-delay="{500 + i * 173 % 1400}ms"
        style.animation-duration="{2200 + i * 311 % 1300}ms"
        style.background-color="hsl({300 + i * 29 % 110} 95% 72%)"
      ></i>
    }
  </div>
}
