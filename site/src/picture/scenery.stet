// The country around the street. It runs well past the layout's bounds, to fill any window.
import ./layout { Layout, Point }

const far = 3000.0

pub view Scenery(layout: Layout) {
  <g aria-hidden="true">
    <rect class="meadow" x={-far} y={-far} width={3.0 * far} height={2.0 * far}/>
    <Daisies/>
    <rect fill="url(#daisies)" x={-far} y={-far} width={3.0 * far} height={2.0 * far}/>
    if layout.shape != :tall {
      <Sky horizon={layout.garden(0).y}/>
      <Road top={layout.house(1).y + layout.house(1).height}/>
    }
    for i, corner in layout.empty_corners() key i { <Tree at={corner} has_blossom={i == 0}/> }
  </g>
}

view Daisies() {
  <pattern id="daisies" y="25" width="170" height="140" patternUnits="userSpaceOnUse">
    <path class="tuft" d="M30 40l-3-7m3 7v-9m0 9l4-7M118 112l-3-7m3 7v-9m0 9l4-7"/>
    <path class="petals" d="M124 30h0m6 0h0m-6 6h0m6 0h0M52 96h0m6 0h0m-6 6h0m6 0h0"/>
    <path class="pollen" d="M127 33h0M55 99h0"/>
  </pattern>
}

view Sky(horizon: F64) {
  <g transform="translate(0 {horizon})">
    <rect class="sky" x={-far} y={-far} width={3.0 * far} height={far}/>
    for i in -3..7 {
      <g transform="translate({i * 270 - 120} {-75 - (i * 67).floor_mod(130)})">
        <path
          class="cloud"
          d="M0 0a17 17 0 0 1 6-33a27 27 0 0 1 51-8a21 21 0 0 1 30 15a13 13 0 0 1 0 26z"
        />
      </g>
      <path class="far-hill" d="M{i * 520 - 160} 0q300 -210 620 0z"/>
    }
    for i in -3..7 {
      <path class="near-hill" d="M{i * 430 - 330} 1q260 -110 540 0z"/>
    }
  </g>
}

view Road(top: F64) {
  <g transform="translate(0 {top})">
    <rect class="pavement" x={-far} y="-6" width={3.0 * far} height="124"/>
    <rect class="road" x={-far} y="16" width={3.0 * far} height="82"/>
    <path class="road-line" d="M{-far} 57H{2.0 * far}"/>
  </g>
}

view Tree(at: Point, has_blossom: Bool) {
  <g transform={at.translation()} class.blossom={has_blossom}>
    <ellipse class="shadow" cy="48" rx="32" ry="7"/>
    <path class="trunk" d="M-7 49l2-44h10l2 44z"/>
    <path
      class="crown"
      d="M-26 16a22 22 0 0 1-10-38a24 24 0 0 1 36-22a24 24 0 0 1 36 22a22 22 0 0 1-10 38q-26 12-52 0z"
    />
    <path class="fruit" d="M-22-8h0M-6-28h0M18-20h0M4 0h0M26 0h0"/>
  </g>
}
