import ./helpers/route_1 { baxter, lindgren }

test "a route has ten houses with different names, and a pigeonhole for each" (
  number: RouteNumber,
  day: Day,
) {
  route = Route.on(number, day)
  expect route.houses.size == 10 and Set.of(route.houses.map(house => house.name)).size == 10
  expect route.rack.sorted() == [0, 1, 2, 3, 4, 5, 6, 7, 8, 9]
  expect Set.of(route.senders).size == 7
}

test "a number always gives the same route, and another gives another" {
  expect Route.new(7) == Route.new(7)
  expect Route.new(7).houses != Route.new(8).houses
}

test "dogs lie on dry footing" (number: RouteNumber, day: Day) {
  route = Route.on(number, day)
  for dog in route.dogs {
    for column in dog.left..=dog.right {
      expect route.ground_at(Cell { column, row: dog.top }) is :lane | :planks
    }
  }
}

test "a wet pier is slippery for its last two rows" {
  route = Route.new(1)
  column = route.houses[baxter].box.column
  expect [3, 4, 5, 9, 10, 11, 12].map(row => route.ground_at(Cell { column, row }))
    == [Ground.brush, :lane, :planks, :planks, :wet_planks, :wet_planks, :water]
}

test "a box is reached from the top of its pier" {
  route = Route.new(1)
  expect route.box_in_reach(Cell { column: 57, row: 5 }) == some(lindgren)
  expect route.box_in_reach(Cell { column: 63, row: 4 }) == some(lindgren)
  expect route.box_in_reach(Cell { column: 60, row: 6 }) is none
}

test "the boat never runs aground or hits a pier" {
  route = Route.new(each(1..=3))
  for distance in 0..route.course.distance_to(route.finish_column) by 100 {
    hull = route.course.boat_at(distance, :weekday)
    bow = hull.bow.cell()
    for column in bow.column - 30..=bow.column + 6 {
      for row in 0..32 {
        cell = Cell { column, row }
        if hull.covers(cell.center()) { expect route.ground_at(cell) is :water }
      }
    }
  }
}

test "wherever a pier's box is in reach, the way back is straight down" (number: RouteNumber) {
  route = Route.new(number)
  for house in route.houses.filter(each => not each.is_lighthouse) {
    for column in house.reach.left..=house.reach.right {
      expect route.ground_at(Cell { column, row: pier_end_row }).is_footing()
    }
  }
}

test "the shore is the same all week" (number: RouteNumber, day: Day) {
  (plain, route) = (Route.new(number), Route.on(number, day))
  if day is :monday { expect route == plain }
  expect route.houses == plain.houses and route.lanes == plain.lanes
  expect route.course == plain.course and route.finish_column == plain.finish_column
  expect route.piers.map(pier => pier.area) == plain.piers.map(pier => pier.area)
}

test "every pier has one dog on Tuesday, and the same one on Friday" (number: RouteNumber) {
  (plain, tuesday) = (Route.new(number), Route.on(number, :tuesday))
  for pier in tuesday.piers {
    expect tuesday.dogs.count(dog => dog.left == pier.area.left and dog.right == pier.area.right)
      == 1
  }

  expect plain.dogs.all(dog => tuesday.dogs.has(dog))
  expect Route.on(number, :friday).dogs == tuesday.dogs
  for day in [Day.wednesday, :thursday] { expect Route.on(number, day).dogs == plain.dogs }
}

test "every pier is wet on Wednesday and Friday" (number: RouteNumber, day: Day) {
  route = Route.on(number, day)
  if day is :wednesday | :friday {
    expect route.piers.all(pier => pier.is_wet)
  } else {
    expect route.piers == Route.new(number).piers
  }
}

test "the route and the day both decide the rack and the senders" {
  routes = [1, 2].flat_map(number => Day.all.map(day => Route.on(number, day)))
  expect Set.of(routes.map(route => copy route.rack)).size == 10

  // There are only 120 ways to choose the senders, so two of these ten agree by chance.
  expect Set.of(routes.map(route => route.senders.sorted())).size == 9
}
