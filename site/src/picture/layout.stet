// Where everything is in the picture. The street runs across a wide window, and down a tall one.
// A low one is a phone on its side, where the street also runs across.
import ../fence { Fence }

pub data Point { x: F64 = 0.0, y: F64 = 0.0 }

pub fn Point.plus(self, x: F64, y: F64) -> Point { Point { x: @x + x, y: @y + y } }

pub fn Point.distance_to(self, other: Point) -> F64 { (other.x - @x).hypot(other.y - @y) }

// The direction of another point, clockwise from the right.
pub fn Point.degrees_to(self, other: Point) -> F64 {
  (other.y - @y).atan2(other.x - @x).to_degrees()
}

pub fn Point.translation(self) -> Text { "translate({@x.to_fixed(1)} {@y.to_fixed(1)})" }

pub data Area { x: F64, y: F64, width: F64, height: F64 }

pub fn Area.corner(self) -> Point { Point { x: @x, y: @y } }

pub fn Area.center(self) -> Point { @corner().plus(@width / 2.0, @height / 2.0) }

pub fn Area.has(self, point: Point) -> Bool {
  @x <= point.x < @x + @width and @y <= point.y < @y + @height
}

// Lengths are along the street, and depths are across it.
pub table Shape | lot_length: F64 | garden_depth: F64 | house_depth: F64 {
  wide          | 256.0           | 184.0             | 116.0
  low           | 300.0           | 146.0             | 80.0
  tall          | 176.0           | 192.0             | 144.0
}

pub data Layout { shape: Shape, houses: Size }

fn Layout.length(self) -> F64 { @start_of(@houses + 1) }

fn Layout.start_of(self, house: Int) -> F64 { F64(house) * @shape.lot_length / 2.0 }

// `across` is 0 at the back fence that runs between the two rows.
fn Layout.point(self, along: F64, across: F64) -> Point {
  if @shape == :tall { Point { x: across, y: along } } else { Point { x: along, y: across } }
}

fn Layout.area(self, along: F64, across: F64, length: F64, depth: F64) -> Area {
  (corner, size) = (@point(along, across), @point(length, depth))
  Area { x: corner.x, y: corner.y, width: size.x, height: size.y }
}

// The even houses are above the back fence, or to its left.
fn side_of(house: Int) -> F64 {
  if house % 2 == 0 { -1.0 } else { 1.0 }
}

// The part of the picture that's always in the window.
pub fn Layout.bounds(self) -> Area {
  reach = @shape.garden_depth + @shape.house_depth
  match @shape {
    :wide => @area(-18.0, -reach - 30.0, @length() + 36.0, 2.0 * reach + 50.0)
    :low | :tall => @area(-8.0, -reach - 3.0, @length() + 16.0, 2.0 * reach + 6.0)
  }
}

// The strip of a house's lot that begins `from` the back fence.
fn Layout.strip(self, house: Int, from: F64, depth: F64) -> Area {
  across = if side_of(house) < 0.0 { -from - depth } else { from }
  @area(@start_of(house), across, @shape.lot_length, depth)
}

pub fn Layout.garden(self, house: Int) -> Area { @strip(house, 0.0, @shape.garden_depth) }

pub fn Layout.house(self, house: Int) -> Area {
  @strip(house, @shape.garden_depth, @shape.house_depth)
}

// The front of a house, below its roof.
pub fn Layout.wall(self, house: Int) -> Area {
  lot = @house(house)
  match @shape {
    :wide => Area { x: lot.x + 10.0, y: lot.y + 52.0, width: lot.width - 20.0, height: 64.0 }
    :low => Area { x: lot.x + 8.0, y: lot.y + 36.0, width: lot.width - 16.0, height: 44.0 }
    :tall => {
      height = 40.0 * F64(@ranking_rows()) + 6.0
      Area { x: lot.x + 5.0, y: lot.center().y - height / 2.0 + 16.0, width: 134.0, height }
    }
  }
}

// A tall street's houses are too narrow for a ranking to fit on one line.
fn Layout.ranking_columns(self) -> Int {
  if @shape != :tall { return @houses }
  if @houses == 4 { 2 } else { 3 }
}

fn Layout.ranking_rows(self) -> Int { @houses.ceil_div(@ranking_columns()) }

fn Layout.ranking_step(self) -> F64 {
  min((@wall(0).width - 6.0) / F64(@ranking_columns()), 48.0 + @number_width())
}

// On a tall street, each place has its number to its left.
fn Layout.number_width(self) -> F64 {
  if @shape == :tall { 8.5 } else { 0.0 }
}

pub fn Layout.ranking_cell_size(self) -> F64 { min(@ranking_step() - @number_width() - 1.0, 38.0) }

// A ranking reads from the left, and then down.
pub fn Layout.ranking_spot(self, house: Int, place: Int) -> Point {
  columns = @ranking_columns()
  across = (F64(place % columns) - F64(columns - 1) / 2.0) * @ranking_step() + @number_width() / 2.0
  down = (F64(place / columns) - F64(@ranking_rows() - 1) / 2.0) * 40.0

  // A wide house has its captions below.
  @wall(house).center().plus(across, if @shape == :wide { -6.0 } else { down })
}

pub fn Layout.ornament_spot(self, house: Int) -> Point { @garden(house).center().plus(38.0, 4.0) }

pub fn Layout.resident_spot(self, house: Int) -> Point { @garden(house).center().plus(-46.0, 8.0) }

// The rows are staggered, which leaves half a lot empty at each end.
pub fn Layout.empty_corners(self) -> List<Point> {
  (inset, across) = (@shape.lot_length / 4.0, @shape.garden_depth / 2.0)
  [@point(inset, across), @point(@length() - inset, side_of(@houses) * across)]
}

// A line runs straight down, or straight to the right.
pub data Line { from: Point, to: Point }
  where (from.x == to.x and from.y <= to.y) or (from.y == to.y and from.x <= to.x)

pub fn Line.length(self) -> F64 { @from.distance_to(@to) }

// The point that's this share of the way along.
pub fn Line.at(self, share: F64) -> Point {
  @from.plus((@to.x - @from.x) * share, (@to.y - @from.y) * share)
}

pub fn Line.middle(self) -> Point { @at(0.5) }

fn Line.distance_to(self, point: Point) -> F64 {
  point.distance_to(Point { x: point.x.clamp(@from.x, @to.x), y: point.y.clamp(@from.y, @to.y) })
}

pub fn Line.degrees(self) -> F64 { @from.degrees_to(@to) }

pub fn Layout.fence(self, fence: Fence) -> Line {
  start = @start_of(fence.high)
  if not fence.is_side_fence() {
    return Line { from: @point(start, 0.0), to: @point(@start_of(fence.high + 1), 0.0) }
  }

  front = side_of(fence.high) * @shape.garden_depth
  Line { from: @point(start, min(front, 0.0)), to: @point(start, max(front, 0.0)) }
}

// How wide a fence or a hedge is to the pointer.
pub const fence_width = 48.0

// How far a hedge's leaves spread past the end of its fence.
pub const overhang = 10.0

// The part of a bare fence that's clear of the hedges that meet it.
pub fn Layout.clear_part(self, fence: Fence, hedges: [Fence]) -> Line {
  line = @fence(fence)
  covered = [line.from, line.to].map(end => {
    meeting = hedges.filter(hedge => @fence(hedge).distance_to(end) == 0.0)
    is_crossed = meeting.any(hedge => hedge.is_side_fence() != fence.is_side_fence())
    if is_crossed { fence_width / 2.0 } else if meeting.is_empty() { 0.0 } else { overhang }
  })

  Line { from: line.at(covered[0] / line.length()), to: line.at(1.0 - covered[1] / line.length()) }
}

// The picture is scaled to fit its element, and centered there.
pub fn Layout.from_pixels(self, pixels: Point, width: F64, height: F64) -> Point {
  bounds = @bounds()
  scale = min(width / bounds.width, height / bounds.height)
  bounds.center().plus((pixels.x - width / 2.0) / scale, (pixels.y - height / 2.0) / scale)
}

// The house whose garden or building is at this point.
pub fn Layout.lot_at(self, point: Point) -> Size? {
  for house in 0..@houses {
    if @garden(house).has(point) or @house(house).has(point) { return house }
  }

  none
}

// The nearest fence, if it's close enough to be the one that's meant.
pub fn Layout.fence_near(self, point: Point) -> Fence? {
  var nearest: Fence? = none, least = 55.0
  for between in fence.all_among(@houses) {
    distance = @fence(between).distance_to(point)
    if distance < least { (nearest, least) = (between, distance) }
  }

  nearest
}

// Whether a pointer is on this fence or near it. Where fences meet, it can be on several.
pub fn Layout.is_by_fence(self, fence: Fence, point: Point) -> Bool {
  Line { from, to } = @fence(fence)
  (x, y) = if from.x == to.x {
    (fence_width / 2.0, overhang)
  } else {
    (overhang, fence_width / 2.0)
  }

  is_on = from.x - x <= point.x <= to.x + x and from.y - y <= point.y <= to.y + y
  is_on or @fence_near(point) == fence
}
