import ./helpers/route_1 { baxter, ito }
import ./mail { HouseId }

// Route 1's first pier is dry and has no dog. It covers columns 57 to 63.
const shore = Route.new(1)

// A carrier, and a boat that moves five columns a second.
data Trial { carrier: Carrier, distance: Int }

fn boat_at(distance: Int) -> Boat { shore.course.boat_at(distance, :weekday) }

fn at_bow(column: Int) -> Trial {
  distance = shore.course.distance_to(column)
  Trial { carrier: Carrier.new(boat_at(distance)), distance }
}

fn on_foot(column: Int, row: Int, heading: Heading, bow_column: Int = 0) -> Trial {
  carrier = Carrier { at: Cell { column, row }.center(), stance: :running, heading }
  Trial { ..at_bow(bow_column), carrier }
}

fn Trial.jump(edit self) { @carrier.jump(shore, boat_at(@distance)) }

fn Trial.wait(edit self, ticks: Int) -> List<Event> {
  var events = List<Event>()
  for _ in 0..ticks {
    @distance += 25
    if @carrier.tick(shore, boat_at(@distance)) is some(event) { events.push(event) }
  }

  events
}

fn Trial.place(self) -> (Int, Int) { (@carrier.at.cell().column, @carrier.at.cell().row) }

test "a jump drifts three columns with the boat, so it has to begin before the pier" {
  (column, event) = each((53, Event.splashed), (54, :landed), (60, :landed), (61, :splashed))
  var trial = at_bow(column)
  predicted = landing_from(boat_at(trial.distance))
  trial.jump()
  expect trial.wait(12) == [event]
  expect trial.place() == (column + 3, 11) and trial.carrier.at == predicted
}

test "a leap back is judged by where the stern is on landing, and not at takeoff" {
  (bow_column, event) = each((83, Event.boarded), (84, :splashed))
  var trial = on_foot(60, 11, :south, bow_column)
  expect boat_at(trial.distance).covers(Cell { column: 60, row: 14 }.center())
  trial.jump()
  expect trial.wait(12) == [event]
}

test "a leap can meet a boat that hadn't arrived at takeoff" {
  var trial = on_foot(60, 11, :south, bow_column: 54)
  expect not boat_at(trial.distance).covers(Cell { column: 60, row: 14 }.center())
  trial.jump()
  expect trial.wait(12) == [Event.boarded]
}

test "a leap from too far up the pier falls short" {
  var trial = on_foot(60, 9, :south, bow_column: 65)
  trial.jump()
  expect trial.wait(12) == [Event.splashed]
}

test "a swimmer is hauled in at the stern, and can't jump before reaching the bow" {
  var trial = at_bow(10)
  trial.jump()
  expect trial.wait(62) == [Event.splashed, :fished_out]
  trial.jump()
  expect trial.carrier.stance == :aboard(2600)
  expect trial.wait(26).is_empty() and trial.carrier == Carrier.new(boat_at(trial.distance))
}

test "the walk to the bow begins where the leap came down" {
  var trial = on_foot(60, 11, :south, bow_column: 77)
  trial.jump()
  expect trial.wait(12) == [Event.boarded]
  for columns_astern in reverse 0..=20 {
    expect trial.place() == (boat_at(trial.distance).bow.cell().column - columns_astern, 14)
    expect trial.wait(1).is_empty()
  }
}

test "a run ends at either end of a dry pier" {
  (heading, row) = each((Heading.north, 4), (:south, 11))
  var trial = on_foot(60, 8, heading)
  expect trial.wait(40).is_empty()
  expect trial.place() == (60, row) and trial.carrier.stance is :standing
}

test "the opposite direction stops a run, and asking again starts it" {
  var trial = on_foot(60, 8, :north)
  trial.carrier.steer(:south)
  expect trial.wait(8).is_empty() and trial.place() == (60, 8)
  trial.carrier.steer(:south)
  expect trial.wait(8).is_empty() and trial.place() == (60, 10)
}

test "a turn that's asked for early is taken at the next path" {
  lighthouse = shore.houses[ito].box
  var trial = on_foot(lighthouse.column - 8, 4, :east)
  trial.carrier.steer(:south)
  expect trial.wait(24).is_empty() and trial.place() == (lighthouse.column - 1, 7)
}

test "a turn that's asked for on the way back from the lighthouse waits for the lane" {
  lighthouse = shore.houses[ito].box
  var trial = on_foot(lighthouse.column - 1, 7, :north)
  trial.carrier.steer(:east)
  expect trial.wait(21).is_empty() and trial.place() == (lighthouse.column + 4, 4)
}

test "a turn that's asked for on the way up a pier is taken at the lane" {
  box = shore.houses[baxter].box
  var trial = on_foot(box.column, 7, :north)
  trial.carrier.steer(:east)
  expect trial.wait(21).is_empty() and trial.place() == (box.column + 5, 4)
}

test "a turn that's asked for on the way down to the lighthouse is forgotten there" {
  lighthouse = shore.houses[ito].box
  var trial = on_foot(lighthouse.column - 1, 7, :south)
  trial.carrier.steer(:east)
  expect trial.wait(60).is_empty() and trial.place() == (lighthouse.column - 1, 16)
  expect trial.carrier.stance is :standing and trial.carrier.heading is :south
}

test "someone who's standing at a pier's end can run along it, and face the boat at the corner" {
  var trial = on_foot(60, 11, :south)
  expect trial.wait(2).is_empty() and trial.carrier.stance is :standing
  trial.carrier.steer(:east)
  expect trial.wait(1).is_empty() and trial.place() == (61, 11)
  trial.carrier.steer(:south)
  expect trial.wait(10).is_empty() and trial.place() == (63, 11)
  expect trial.carrier.stance is :standing and trial.carrier.heading is :south
}

test "a turn that's waiting at a pier's box is taken once the swap is over" {
  var trial = on_foot(60, 5, each(:north, :south))
  trial.carrier.steer(:east)
  trial.carrier.start_swap()
  expect trial.wait(20).is_empty() and trial.place() == (63, 5)
}

type TickOfRun = Int where 0 <= it < 60

test "sideways arrows on the way down change nothing, however and wherever the run ends" (
  house: HouseId,
  offset: u8,
  taps: List<(TickOfRun, Bool)>,
  leaps: List<TickOfRun>,
  swaps_at_lighthouse: Bool,
) {
  reach = shore.houses[house].reach
  var plain = on_foot(reach.left + offset % (reach.right - reach.left + 1), 5, :south)
  var tapped = copy plain
  for tick in 0..80 {
    is_on_the_way = plain.carrier.stance is :running | :airborne(_, _)
    for (at, is_east) in taps {
      if at == tick and is_on_the_way {
        tapped.carrier.steer(if is_east { :east } else { :west })
      }
    }

    is_at_lighthouse = shore.houses[house].is_lighthouse and reach.has(plain.carrier.at.cell())
    if leaps.any(at => at == tick) {
      plain.jump()
      tapped.jump()
    } else if swaps_at_lighthouse and is_at_lighthouse and plain.carrier.stance is :running {
      plain.carrier.start_swap()
      tapped.carrier.start_swap()
    }

    expect tapped.wait(1) == plain.wait(1)
    expect Carrier { ..tapped.carrier, next_turn: none } == plain.carrier
  }
}

test "a leap into a house is refused" {
  var trial = on_foot(60, 5, :north)
  trial.jump()
  expect trial.carrier.stance is :running
}

test "a leap off the side of a pier isn't refused" {
  var trial = on_foot(60, 8, each(:west, :east))
  trial.jump()
  expect trial.wait(12) == [Event.splashed]
}

test "a jump from the bow never comes down in the brush of a headland" {
  pace = each(boat.Pace.all)
  for distance in 0..shore.course.distance_to(shore.finish_column) by 5 {
    expect shore.ground_at(landing_from(shore.course.boat_at(distance, pace)).cell()) is not :brush
  }
}

// Baxter's pier is wet, and reaches three columns to each side of this one.
const wet_column = shore.houses[baxter].box.column

test "a landing on wet planks skids two more columns with the boat's speed" {
  var trial = at_bow(wet_column - 3)
  trial.jump()
  expect trial.wait(20) == [Event.landed]
  expect trial.place() == (wet_column + 2, 11) and trial.carrier.stance is :running
}

test "a late landing skids off the far side" {
  var trial = at_bow(wet_column - 1)
  trial.jump()
  expect trial.wait(20) == [Event.landed, :splashed]
}

test "there's no stopping or turning on wet planks" {
  var trial = on_foot(wet_column, 10, :south)
  trial.carrier.steer(each(Heading.all))
  expect trial.wait(6) == [Event.splashed]
}

test "a leap from wet planks reaches the boat" {
  var trial = on_foot(wet_column, each(10, 11), :south, bow_column: wet_column + 5)
  trial.jump()
  expect trial.wait(12) == [Event.boarded]
}
