// The ornaments in their gardens, and whatever is being dragged.
import ../ornament { Ornament }
import ../session
import ../street { Street }
import ./drag
import ./fences { Hedge }
import ./layout { Layout, Line }
import ./ornaments { Art }

// Each ornament keeps its element, in a fixed order, so that it slides from one garden to the next.
pub view Pieces(street: Street, layout: Layout) {
  for ornament in Ornament.all {
    house = street.ornaments.find(ornament) else continue
    is_held = session.held == some(:garden(house))
    dragged_to = if is_held { drag.position } else { none }
    at = dragged_to else layout.ornament_spot(house)
    <g
      class="piece"
      class.held={is_held}
      class.dragged={dragged_to is not none}
      data-ornament={ornament.name}
      data-garden={house}
      style.transform="translate({at.x}px, {at.y}px)"
    >
      <ellipse class="shadow" cy="41" rx="30" ry="7"/>
      // A new key starts the hop again.
      <g class="hop" key={house}><Art ornament={ornament} size={84.0}/></g>
    </g>
  }
}

pub view CarriedHedge() {
  if session.held is some(:fence(_)) and drag.position is some(at) {
    <Hedge line={Line { from: at.plus(-40.0, -12.0), to: at.plus(40.0, -12.0) }}/>
  }
}
