// The ornaments in their gardens.
import ../ornament { Ornament }
import ../session
import ../street { Street }
import ./layout { Layout }
import ./ornaments { Art }

// Each ornament keeps its element, in a fixed order, so that it slides from one garden to the next.
pub view Pieces(street: Street, layout: Layout) {
  for ornament in Ornament.all {
    house = street.ornaments.find(ornament) else continue
    at = layout.ornament_spot(house)
    <g
      class="piece"
      class.held={session.held == some(:garden(house))}
      data-ornament={ornament.name}
      data-garden={house}
      style.transform="translate({at.x}px, {at.y}px)"
    >
      <ellipse class="shadow" cy="41" rx="30" ry="7"/>
      // A new key starts the hop again.
      <g class="hop" key={house}><Art ornament={ornament} size={84.0}/></g>
    </g>
  }
}
