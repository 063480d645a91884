import ./doors { Door, DrawnDoor }
import ./geometry { direction, point }
import ./moves { tips_from }
import ./piano { Handle }
import ./plan { Plan }
import ./samples { boxed, pivot, plan_of, push }
import ./steps { steps_of }

type Spacing = Int where 2 <= it <= 90
type Position = Int where 0 <= it <= 4
type Rank = Int where 0 <= it <= 9

// A door across a corridor that runs north. The plan lists the doors in order of rank.
data Gate { beyond_last: Spacing, is_named: Bool, rank: Rank }

test "a push names each doorway that it enters once, in order, by the plan's first name for it" (
  gates: [Gate; 4],
  from: Position,
  to: Position,
) {
  // Doors within 60 cm of the one before are in its doorway.
  var places = List<Int>(), doorway_of = List<Int>()
  for i, gate in gates {
    places.push((places.last() else 0) + gate.beyond_last)
    doorway_of.push(if i > 0 and gate.beyond_last <= 60 { doorway_of[i - 1] } else { i })
  }

  // Each position is just short of that door, or else beyond them all.
  positions = places.map(y => y - 1) + [places[3] + 1]
  listed = List.filled_by(4, i => i).sorted_by(i => gates[i].rank)
  var text = "piano 1 by 1\nstart 50,{positions[from]} 0\nend 0,0 0"
  for i in listed {
    name: Text = if gates[i].is_named { "door {i}" } else { "" }
    text.add("\nwall -50,{places[i]} 150,{places[i]}\ndoor 0,{places[i]} 100,{places[i]} {name}")
  }

  var entered = copy doorway_of[min(from, to)..max(from, to)]
  entered.dedup()
  if to < from { entered.reverse() }
  names: List<Text> = entered.map(doorway => {
    named = listed.first_where(i => doorway_of[i] == doorway and gates[i].is_named)
    if named is some(i) { "door {i}" } else { "the doorway" }
  })

  steps = steps_of(plan_of(text), [push(0, 10 * (positions[to] - positions[from]))], 0.5)
  expect steps[0].doorways.map(doorway => doorway.name()) == names
}

type Eighth = Int where 0 <= it <= 8
type Halves = Int where -1 <= it <= 3
type Angle = Int where 20 <= it <= 160
type Amount = Int where 400 <= it <= 3500
type Tenths = Int where 0 <= it < 3600
type Kind = push | pivot | tip

// A door that's 0.2 cm wide, at this angle to the middle's path and this far along it. The path is
// `halves` of the door's width from its first end, so at -1 and 3 it passes by.
data Wicket { eighth: Eighth, halves: Halves, angle: Angle }

fn wicket_door(from: Pose, move: Move, wicket: Wicket, name: Str) -> Door {
  [place, ahead] = [0.0, 0.001].map(
    more => from.place_during(point(0.0, 0.0), move, F64(wicket.eighth) / 8.0 + more)
  ) else panic("there are two")
  half = (ahead - place).normalize_or_zero().rotate(direction(F64(wicket.angle).to_radians())) * 0.1
  first = place - half * F64(wicket.halves)
  opening = Segment { from: first, to: first + half * 2.0 }
  Door(DrawnDoor { opening, name, line: 1, height: 200.0 }, [])
}

test "any move names just the doors that it takes the middle onto or across, in the order met" (
  kind: Kind,
  amount: Amount,
  is_backwards: Bool,
  choice: u8,
  heading: Tenths,
  wickets: [Wicket; 3],
) {
  bare =
    plan_of(boxed("piano 150 by 60\nstart 7.3,-20 {F64(heading) / 10.0}\nend 0,0 0", 81.1, 240.0))
  signed = if is_backwards { -amount } else { amount }
  move: Move = match kind {
    :push => push(signed, heading - 1800)
    :pivot => pivot(bare.piano.on_feet.handles[1 + choice % 8], signed)
    :tip => :tip(tips_from(bare.piano, :feet)[choice % 2])
  }

  doorways =
    List.filled_by(3, i => Doorway { doors: [wicket_door(bare.start, move, wickets[i], "{i}")] })
  met = [0, 1, 2].filter(i => wickets[i].eighth > 0 and 0 <= wickets[i].halves <= 2)
  steps = steps_of(Plan { ..bare, doorways }, [move], 0.5)
  expect steps[0].doorways.map(doorway => doorway.name())
    == met.sorted_by(i => wickets[i].eighth).map(i => "{i}")
}

const corner_a = Handle { landmark: :corner(0), at: point(-75.0, 30.0) }

// The middle starts at 0,0. A door lies along y = 0, between two x's.
table Way            | west: Int | east: Int | move: Move             | is_named: Bool {
  leaving            | -200      | 50        | push(0, 100)           | false
  leaving_its_end    | 0         | 50        | push(-100, 0)          | false
  sliding_along      | -200      | 50        | push(900, 0)           | false
  sliding_onto       | 20        | 50        | push(900, 0)           | true
  stopping_short     | 20        | 50        | push(199, 0)           | false
  turning_in_place   | -200      | 50        | pivot(middle, 900)     | false
  swinging_off       | -200      | 50        | pivot(corner_a, -1300) | false
  swinging_back_over | -200      | 50        | pivot(corner_a, -1400) | true
  swinging_back_by   | -149      | 50        | pivot(corner_a, -1400) | false
  going_full_circle  | -50       | 50        | pivot(corner_a, 3600)  | true
}

fn names_in(doors: Str, move: Move) -> List<Text> {
  plan = plan_of("piano 150 by 60\nstart 0,0 0\nend 0,0 0\n{doors}")
  steps_of(plan, [move], 0.5)[0].doorways.map(doorway => doorway.name())
}

test "a move that begins on a door's line names the door only if it comes onto it" {
  way = each(Way.all)
  names = names_in("wall -300,0 300,0\ndoor {way.west},0 {way.east},0", way.move)
  expect names.size == if way.is_named { 1 } else { 0 }
}

test "a pivot that only touches a door names it, and one that crosses it twice names it once" {
  // Around the middle of side AB, the piano's middle goes as far east as x = 30.
  side = Handle { landmark: :side(0, 1), at: point(0.0, 30.0) }
  for (x, count) in [(30.1, 0), (30.0, 1), (10.0, 1)] {
    doors = "wall {x},-300 {x},300\ndoor {x},-100 {x},100"
    expect names_in(doors, pivot(side, 1800)).size == count
  }
}
