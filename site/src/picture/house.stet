// A house, which has its household's ranking along its front.
import ../cast { Resident }
import ../ornament { Ornament }
import ../outlook { Feeling }
import ../street { Street }
import ./attention
import ./layout { Layout }
import ./ornaments { Art }

pub view House(street: Street, layout: Layout, house: Size, resident: Resident) {
  live wall = layout.wall(house)

  <g class="house" id="house-{house}" aria-hidden="true">
    <rect class="wall" x={@wall.x} y={@wall.y} width={@wall.width} height={@wall.height} rx="3"/>
    <g transform={@wall.corner().translation()} fill={resident.coat}>
      if layout.shape == :wide {
        <rect class="chimney" x={@wall.width - 58.0} y="-56" width="18" height="24"/>
        <path class="roof" d="M-7 2l26-44H{@wall.width - 19.0}l26 44z"/>
        <text class="name on-roof" x={@wall.width / 2.0} y="-13">{resident.title}</text>
      } else {
        <path class="roof" d="M-3 1L{@wall.width / 2.0} -19L{@wall.width + 3.0} 1z"/>
      }
    </g>
    if layout.shape == :tall {
      spot = layout.garden(house).corner().plus(if house % 2 == 0 { 8.0 } else { 186.0 }, 30.0)
      <text class="name" class.at-right={house % 2 == 1} x={spot.x} y={spot.y}>
        {resident.title}
      </text>
    }
    <Ranking street={street} layout={layout} house={house}/>
  </g>
}

view Ranking(street: Street, layout: Layout, house: Size) {
  live size = layout.ranking_cell_size()

  for place, ornament in street.rankings[house] key place {
    <Choice
      ornament={ornament}
      feeling={outlook.feeling(street, house, ornament)}
      size={@size}
      caption={if layout.shape == :wide { ordinal(place + 1) } else { "" }}
      class.traced={attention.traced == ornament}
      data-place={place}
      transform={layout.ranking_spot(house, place).translation()}
    />
  }
}

// One ornament in a ranking.
pub view Choice(ornament: Ornament, feeling: Feeling, size: F64, caption: Str = "", ...g) {
  <g class="choice {feeling.name}" data-ornament={ornament.name} ...>
    <rect x={-size / 2.0} y={-size / 2.0} width={size} height={size} rx={size / 4.0}/>
    <Art ornament={ornament} size={size * 0.88}/>
    <text class="place" y={size / 2.0 + 13.0}>{caption}</text>
  </g>
}

table ordinal(number: Int) -> Text {
  1    => "1st"
  2    => "2nd"
  3    => "3rd"
  else => "{number}th"
}
