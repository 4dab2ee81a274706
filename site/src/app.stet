import icons { Icon }
import ./panel { Gossip, Heading, Tally, Toolbar }
import ./picture/board { Board }
import ./picture/ornaments
import ./session
import ./street_map { StreetMap }
import ./victory { Petals }

view Page() {
  var shows_map = false

  <div class="page light" on.keydown.escape={session.put_down()}>
    <title>"{session.puzzle.name} · Greener Over the Fence"</title>
    <ornaments.Definitions/>
    <div class="side">
      <header>
        <h1>"Greener " <small>"over the fence"</small></h1>
        <nav>
          <button on.click={@shows_map = true}><Icon name={icons.signpost}/>"Streets"</button>
        </nav>
      </header>
      <Heading/>
      <Tally/>
      <Gossip/>
    </div>
    <main>
      <div class="scene">
        <Board key={session.location.slug()} shape={:wide}/>
        if session.is_won { <Petals/> }
      </div>
      <Toolbar/>
    </main>
    if @shows_map { <StreetMap on.close={@shows_map = false}/> }
  </div>
}
