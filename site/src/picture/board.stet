// The picture of the street.
import ../fence
import ../session
import ../street { Street }
import ./arrows { Arrows }
import ./controls { Controls, Openings }
import ./drag
import ./fences { Hedge, Pickets }
import ./house { House }
import ./layout { Layout, Shape }
import ./pieces { Carried, Pieces }
import ./resident { Neighbor }
import ./scenery { Scenery }

pub view Board(shape: Shape) {
  live layout = Layout { shape, houses: session.shown.size() }
  live bounds = @layout.bounds()

  <svg
    class="board {shape.name}"
    viewBox="{@bounds.x} {@bounds.y} {@bounds.width} {@bounds.height}"
    role="group"
    aria-label="The street"
    on.pointermove={drag.follow(@layout, event)}
    on.pointerup={drag.end(@layout, event)}
    on.pointercancel={drag.cancel_pointer()}
    on.touchmove={drag.follow_touch(@layout, event)}
    on.touchend={drag.end_touch(@layout, event)}
    on.touchcancel={drag.cancel()}
    // A press on the street before this one will never be let go.
    on.mount={drag.cancel()}
  >
    <g class="layers">
      <Scenery layout={@layout}/>
      <Lawns street={session.shown} layout={@layout}/>
      <Controls layout={@layout}/>
      <Boundaries street={session.shown} layout={@layout}/>
      <Arrows street={session.shown} layout={@layout}/>
      <Openings layout={@layout}/>
      <Households street={session.shown} layout={@layout}/>
      <Pieces street={session.shown} layout={@layout}/>
      <Carried street={session.shown}/>
    </g>
  </svg>
}

view Lawns(street: Street, layout: Layout) {
  <pattern
    id="mowing"
    width="64"
    height="64"
    patternUnits="userSpaceOnUse"
    patternTransform="rotate(35)"
  >
    <rect class="stripe" width="32" height="64"/>
  </pattern>
  for house in street.houses() {
    area = layout.garden(house)
    <g transform={area.corner().translation()}>
      <rect
        class="lawn"
        data-house={house}
        class.green={street.is_green(house)}
        width={area.width}
        height={area.height}
      />
      <rect fill="url(#mowing)" width={area.width} height={area.height}/>
    </g>
  }
}

view Boundaries(street: Street, layout: Layout) {
  for between in fence.all_among(street.size()) key (between.low, between.high) {
    <Pickets line={layout.fence(between)}/>
  }
  for hedge in street.hedges key (hedge.low, hedge.high) {
    <g
      class="hedge"
      class.held={session.held is some(:fence(it)) and it == hedge}
      data-fence="{hedge.low} {hedge.high}"
    >
      <Hedge line={layout.fence(hedge)}/>
    </g>
  }
}

view Households(street: Street, layout: Layout) {
  for house, target in street.pointers() key house {
    resident = session.residents[house]
    degrees = layout.garden(house).center().degrees_to(layout.garden(target).center())
    <House street={street} layout={layout} house={house} resident={resident}/>
    <Neighbor
      house={house}
      resident={resident}
      at={layout.resident_spot(house)}
      pointing={if target != house { degrees } else { none }}
      is_cheering={session.is_won}
    />
  }
}
