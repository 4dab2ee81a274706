// The frame of the page.
import icons { Icon }
import widgets/tooltips
import ./commands
import ./help { Help }
import ./keeping
import ./kept
import ./panel { Gossip, Heading, Tally, Toolbar }
import ./picture/board { Board }
import ./picture/layout { Shape }
import ./picture/ornaments
import ./progress
import ./second_press
import ./session
import ./sound
import ./street_map { StreetMap }
import ./victory { Petals }

// Nothing goes around `progress.record`, which takes only a game that's won, or `kept.write`, which
// can't reach a result.
claim never uses Storage.set except [progress.record, kept.write, sound.toggle]

// Only the code that makes a move or strikes one out saves a result, so stepping and reopening
// never do.
claim never uses progress.record except [session.play, session.strike_out]

// Only a move, a strike or Put it back keeps its game without asking what's there already.
claim never uses keeping.keep except [
  session.play,
  session.strike_out,
  session.put_back,
  keeping.keep_step,
]

// Nothing goes around that to store a game.
claim never uses kept.store except [keeping.keep]

// app.css stacks the page in one column at the same width and height.
fn shape_for_window() -> Shape {
  if Window.matches_media("(max-width: 56rem) and (orientation: portrait)") { return :tall }
  if Window.matches_media("(max-height: 30rem)") { :low } else { :wide }
}

type Dialog = map | help

var open_dialog: Dialog? = none
var shape = shape_for_window()

fn close_dialog() {
  @open_dialog = none
  second_press.ignore_after_this_click()
}

task follow_window {
  loop {
    await Window.wait_for(["resize"])
    @shape = shape_for_window()
  }
}

view Page() {
  <div
    class="page light"
    on.keydown={commands.press(event)}
    on.mount={second_press.listen()}
    on.pointerdown={second_press.begin(event)}
    on.pointerup={second_press.end(event)}
  >
    <title>"{session.puzzle.name} · Greener Over the Fence"</title>
    <ornaments.Definitions/>
    <div class="side">
      <Masthead/>
      <Heading/>
      <Tally/>
      <div class="news"><Gossip/></div>
    </div>
    <main>
      <div class="scene">
        <Board key={session.location.slug()} shape={@shape}/>
        if session.is_won { <Petals/> }
      </div>
      <Toolbar/>
    </main>
    match @open_dialog {
      some(:map) => <StreetMap on.close={close_dialog()}/>
      some(:help) => <Help on.close={close_dialog()}/>
      none => {}
    }
    <tooltips.Tooltips/>
  </div>
}

view Masthead() {
  live sound_label = if sound.is_on { "Turn sound off" } else { "Turn sound on" }

  <header>
    <h1>"Greener " <small>"over the fence"</small></h1>
    <nav>
      <button on.click={@open_dialog = :map}><Icon name={icons.signpost}/>"Streets"</button>
      <button
        class="icon"
        aria-label="How to play"
        data-tip="How to play"
        on.click={@open_dialog = :help}
      >
        <Icon name={icons.circle_question_mark}/>
      </button>
      <button
        class="icon"
        aria-label={@sound_label}
        data-tip={@sound_label}
        on.click={sound.toggle()}
      >
        <Icon name={if sound.is_on { icons.volume_2 } else { icons.volume_x }}/>
      </button>
    </nav>
  </header>
}
