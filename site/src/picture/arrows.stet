// The arrows from each green household to the best thing in its view.
import ../street { Street }
import ./layout { Layout, Point }

// An arrow bows this far to its left, so that two who point at each other make a loop.
const bow = 17.0

pub view Arrows(street: Street, layout: Layout) {
  live on_rings = street.traders()

  for house, target in street.pointers() if target != house key (house, target) {
    <g class="arrow" class.on-ring={@on_rings.has(Size(house))} data-link="{house} {target}">
      <Arrow from={layout.garden(house).center()} to={layout.garden(target).center()}/>
    </g>
  }
}

// The arrow is drawn along the x axis and then turned. It stops short of what's in each garden,
// which takes more room across than down.
view Arrow(from: Point, to: Point) {
  live distance = from.distance_to(to)
  live margin = 56.0 + 28.0 * ((to.x - from.x) / @distance).pow(2.0)
  live tip = @distance - @margin
  live shaft = "M{@margin} {-bow}Q{@distance / 2.0} {-bow * 1.9} {@tip - 10.0} {-bow - 3.0}"

  <g transform="{from.translation()} rotate({from.degrees_to(to)})">
    <g class="strokes">
      <path class="casing" d={@shaft}/>
      <path
        class="head"
        d="M2 0l-19-11l4 11l-4 11z"
        transform="translate({@tip} {-bow}) rotate(18)"
      />
      <path class="shaft" d={@shaft}/>
    </g>
  </g>
}
