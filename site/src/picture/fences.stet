// Fences, and the hedges that grow along them.
import ./layout { Line, Point }

// Evenly spaced points along a line, for things that stand upright whichever way it runs. Lines run
// down or to the right, so the nearer things are drawn later.
fn spots_along(line: Line, spacing: F64) -> List<Point> {
  count = (line.length() / spacing).round().to_int_clamped(1, 50)
  List.filled_by(count, i => line.at((F64(i) + 0.5) / F64(count)))
}

pub view Pickets(line: Line) {
  <path class="rail" d="M{line.from.x} {line.from.y}L{line.to.x} {line.to.y}"/>
  <path
    class="pickets"
    d={spots_along(line, 14.0).map(spot => "M{spot.x} {spot.y}m-4 7v-14l4-5 4 5v14z").join("")}
  />
}

pub view Hedge(line: Line) {
  for i, spot in spots_along(line, 27.0) key i {
    <g transform={spot.translation()}>
      <g class="bush" style.animation-delay="{i * 35}ms"><Bush/></g>
    </g>
  }
}

pub view Bush() {
  <path
    class="leaves"
    d="M-14 14a11 11 0 0 1-5-19a12 12 0 0 1 11-15a11 11 0 0 1 18 1a12 12 0 0 1 9 15a11 11 0 0 1-5 18z"
  />
  <path class="leaf-marks" d="M-11-6q3-5 7-3M3-12q4-1 6 3M0 3q4-3 8 0"/>
}
