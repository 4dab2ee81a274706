import ./cast
import ./picture/board { Board }
import ./picture/layout { Layout }
import ./picture/ornaments
import ./village

view Page() {
  live street = village.numbered(15).street

  <main class="light">
    <ornaments.Definitions/>
    <Board
      street={@street}
      layout={Layout { shape: :wide, houses: @street.size() }}
      residents={cast.of_street("x", @street.size())}
    />
  </main>
}
