// The picture of the street.
import ../cast { Resident }
import ../fence
import ../street { Street }
import ./arrows { Arrows }
import ./fences { Hedge, Pickets }
import ./house { House }
import ./layout { Layout }
import ./ornaments { Art }
import ./resident { Neighbor }
import ./scenery { Scenery }

pub view Board(street: Street, layout: Layout, residents: [Resident]) {
  live bounds = layout.bounds()

  <svg
    class="board"
    viewBox="{@bounds.x} {@bounds.y} {@bounds.width} {@bounds.height}"
    role="group"
    aria-label="The street"
  >
    <Scenery layout={layout}/>
    for house in street.houses() {
      area = layout.garden(house)
      <rect
        class="lawn"
        class.green={street.is_green(house)}
        x={area.x}
        y={area.y}
        width={area.width}
        height={area.height}
      />
    }
    for between in fence.all_among(street.size()) key (between.low, between.high) {
      <Pickets line={layout.fence(between)}/>
    }
    for hedge in street.hedges key (hedge.low, hedge.high) { <Hedge line={layout.fence(hedge)}/> }
    <Arrows street={street} layout={layout}/>
    for house, target in street.pointers() key house {
      degrees = layout.garden(house).center().degrees_to(layout.garden(target).center())
      <House street={street} layout={layout} house={house} resident={residents[house]}/>
      <Neighbor
        resident={residents[house]}
        at={layout.resident_spot(house)}
        pointing={if target != house { degrees } else { none }}
      />
    }
    for house, ornament in street.ornaments key ornament {
      <g class="piece" transform={layout.ornament_spot(house).translation()}>
        <Art ornament={ornament} size={84.0}/>
      </g>
    }
  </svg>
}
