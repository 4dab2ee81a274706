import icons { Icon }
import widgets/tooltips
import ./commands
import ./help { Help }
import ./panel { Gossip, Heading, Tally, Toolbar }
import ./picture/board { Board }
import ./picture/layout { Shape }
import ./picture/ornaments
import ./session
import ./street_map { StreetMap }
import ./victory { Petals }

// app.css stacks the page in one column at the same width.
fn shape_for_window() -> Shape {
  if Window.matches_media("(max-width: 56rem) and (orientation: portrait)") { :tall } else { :wide }
}

var shape = shape_for_window()

task follow_window {
  loop {
    await Window.wait_for(["resize"])
    @shape = shape_for_window()
  }
}

view Page() {
  var shows_map = false
  var shows_help = false

  <div class="page light" on.keydown={commands.press(event)}>
    <title>"{session.puzzle.name} · Greener Over the Fence"</title>
    <ornaments.Definitions/>
    <div class="side">
      <header>
        <h1>"Greener " <small>"over the fence"</small></h1>
        <nav>
          <button on.click={@shows_map = true}><Icon name={icons.signpost}/>"Streets"</button>
          <button
            class="icon"
            aria-label="How to play"
            data-tip="How to play"
            on.click={@shows_help = true}
          >
            <Icon name={icons.circle_question_mark}/>
          </button>
        </nav>
      </header>
      <Heading/>
      <Tally/>
      <div class="news"><Gossip/></div>
    </div>
    <main>
      <div class="scene">
        <Board key={session.location.slug()} shape={@shape}/>
        if session.is_won { <Petals/> }
      </div>
      <Toolbar/>
    </main>
    if @shows_map { <StreetMap on.close={@shows_map = false}/> }
    if @shows_help { <Help on.close={@shows_help = false}/> }
    <tooltips.Tooltips/>
  </div>
}
