import ./panel { Heading, Tally, Toolbar }
import ./picture/board { Board }
import ./picture/ornaments
import ./session

view Page() {
  <div class="page light" on.keydown.escape={session.put_down()}>
    <ornaments.Definitions/>
    <div class="side">
      <header><h1>"Greener " <small>"over the fence"</small></h1></header>
      <Heading/>
      <Tally/>
    </div>
    <main>
      <div class="scene"><Board shape={:wide}/></div>
      <Toolbar/>
    </main>
  </div>
}
