// How far it is to walk from anywhere in the plan to the piano's end, with nothing to carry.
//
// This steers the search, and decides which dead end came closest. A straight line would choose a
// spot that's just the other side of a wall from the end.
import ./geometry { Point, point }
import ./piano { Stance }
import ./plan { Plan }

// Squares are this many centimetres wide, unless the plan needs too many of them.
const finest_square = 4.0
const most_squares = 250_000.0

pub type WalkingMap { origin: Point, square: F64, columns: Int, rows: Int, to_go: List<F64> }

pub fn WalkingMap.new(plan: Plan, margin: F64) -> WalkingMap {
  area = plan.area()
  extent = area.extent()
  square = max(finest_square, (extent.x * extent.y / most_squares).sqrt())
  columns = rounded_down(extent.x / square) + 1
  rows = rounded_down(extent.y / square) + 1
  to_go = List.filled(columns * rows, F64.infinity())
  var map = WalkingMap { origin: area.low, square, columns, rows, to_go }

  // A doorway is a wall only if it's too low however the piano can stand.
  stances = Stance.all.filter(stance => stance is :feet or plan.can_tip(margin))
  least_height = stances.filter_map(stance => plan.piano.height(stance)).min()
  var is_wall = List.filled(columns * rows, false)
  for face in plan.faces(least_height, margin) {
    samples = rounded_down(2.0 * face.span().length() / square) + 1
    for i in 0..=samples {
      // The top of a door can stick out of the plan's area, where nobody walks.
      if map.square_at(face.at(F64(i) / F64(samples))) is some(index) { is_wall[index] = true }
    }
  }

  map.spread_from(map.index_of(plan.end.middle), is_wall)
  map
}

// The place has to be in the plan's area.
pub fn WalkingMap.distance_from(self, place: Point) -> F64 { @to_go[@index_of(place)] }

fn rounded_down(number: F64) -> Int {
  number.floor().to_int() else panic("a plan's numbers are limited")
}

// This is none for a place that's off the map.
fn WalkingMap.square_at(self, place: Point) -> Int? {
  offset = (place - @origin) / @square
  (row, column) = (rounded_down(offset.y), rounded_down(offset.x))
  if 0 <= row < @rows and 0 <= column < @columns { row * @columns + column } else { none }
}

fn WalkingMap.index_of(self, place: Point) -> Int {
  @square_at(place) else panic("the piano's middle stays in the plan's area")
}

// Dijkstra's algorithm. Going through a wall costs more than any way round, but is allowed, so that
// an end that's walled in still has a nearest side.
fn WalkingMap.spread_from(edit self, end: Int, is_wall: [Bool]) {
  through_wall = 2.0 * @square * F64(@to_go.size)
  var frontier = Heap<(F64, Int)>()
  @to_go[end] = 0.0
  frontier.push((0.0, end), (a, b) => a.0 < b.0)
  while frontier.pop((a, b) => a.0 < b.0) is some((so_far, index)) {
    if so_far > @to_go[index] { continue }
    (row, column) = (index / @columns, index % @columns)
    for next_row in max(row - 1, 0)..min(row + 2, @rows) {
      for next_column in max(column - 1, 0)..min(column + 2, @columns) {
        next = next_row * @columns + next_column
        squeezes_between =
          is_wall[row * @columns + next_column] and is_wall[next_row * @columns + column]
        stride = point(F64(next_column - column), F64(next_row - row)).length() * @square
        total =
          so_far + stride + (if is_wall[next] or squeezes_between { through_wall } else { 0.0 })
        if total < @to_go[next] {
          @to_go[next] = total
          frontier.push((total, next), (a, b) => a.0 < b.0)
        }
      }
    }
  }
}
