// The ornaments in their gardens, and whatever is being dragged.
import ../ornament { Ornament }
import ../session
import ../street { Street }
import ./drag
import ./fences { Hedge }
import ./layout { Layout, Line, Point }
import ./ornaments { Art }

// Each ornament keeps its element, in a fixed order, so that it slides from one garden to the next.
pub view Pieces(street: Street, layout: Layout) {
  for ornament in Ornament.all {
    house = street.ornaments.find(ornament) else continue
    is_held = session.held == some(:garden(house))
    at = layout.ornament_spot(house)
    <g
      class="piece"
      class.held={is_held}
      class.dragged={is_held and drag.position is not none}
      data-ornament={ornament.name}
      data-garden={house}
      style.transform="translate({at.x}px, {at.y}px)"
    >
      <ellipse class="shadow" cy="41" rx="30" ry="7"/>
      // A new key starts the hop again.
      <g class="hop" key={house}><Art ornament={ornament} size={84.0}/></g>
    </g>
  }
}

// A copy of the dragged piece follows the pointer, above everything else. The piece itself stays
// where it is until the drop.
pub view Carried(street: Street) {
  at = drag.position else return

  <g class="carried" transform={at.translation()}>
    if session.held is some(:garden(house)) {
      <Art ornament={street.ornaments[house]} size={90.0}/>
    } else {
      <Hedge line={Line { from: Point { x: -40.0 }, to: Point { x: 40.0 } }}/>
    }
  </g>
}
