// A house, which has its household's ranking along its front.
import ../cast { Resident }
import ../ornament { Ornament }
import ../outlook { Feeling }
import ../street { Street }
import ./attention
import ./layout { Layout }
import ./ornaments { Art }

pub view House(street: Street, layout: Layout, house: Size, resident: Resident) {
  live wall = layout.wall(house)

  <g class="house" id="house-{house}" aria-hidden="true">
    <rect class="wall" x={@wall.x} y={@wall.y} width={@wall.width} height={@wall.height} rx="3"/>
    <g transform={@wall.corner().translation()} fill={resident.coat}>
      if layout.shape == :wide {
        <rect class="chimney" x={@wall.width - 58.0} y="-56" width="18" height="24"/>
        <path class="roof" d="M-7 2l26-44H{@wall.width - 19.0}l26 44z"/>
      } else {
        <path class="roof" d="M-5 2l14-33H{@wall.width - 9.0}l14 33z"/>
      }
      // Arrows run only between gardens, so none crosses a name here.
      <text class="name" x={@wall.width / 2.0} y={if layout.shape == :wide { -13 } else { -8 }}>
        {resident.title}
      </text>
    </g>
    <Ranking street={street} layout={layout} house={house}/>
  </g>
}

view Ranking(street: Street, layout: Layout, house: Size) {
  live size = layout.ranking_cell_size()

  for place, ornament in street.rankings[house] key place {
    spot = layout.ranking_spot(house, place)
    <Choice
      ornament={ornament}
      feeling={outlook.feeling(street, house, ornament)}
      size={@size}
      caption={if layout.shape == :wide { ordinal(place + 1) } else { "" }}
      class.traced={attention.traced == ornament}
      data-place={place}
      transform={spot.translation()}
    />
    if layout.shape == :tall {
      <text class="place beside" x={spot.x - @size / 2.0 - 1.0} y={spot.y + 4.5}>
        "{place + 1}"
      </text>
    }
  }
}

// One ornament in a ranking.
pub view Choice(ornament: Ornament, feeling: Feeling, size: F64, caption: Str = "", ...g) {
  <g class="choice {feeling.name}" data-ornament={ornament.name} ...>
    <rect x={-size / 2.0} y={-size / 2.0} width={size} height={size} rx={size / 4.0}/>
    <Art ornament={ornament} size={size * 0.88}/>
    <text class="place" y={size / 2.0 + 13.0}>{caption}</text>
  </g>
}

table ordinal(number: Int) -> Text {
  1    => "1st"
  2    => "2nd"
  3    => "3rd"
  else => "{number}th"
}
