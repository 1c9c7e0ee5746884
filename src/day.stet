// The days of a working week. A single route has Monday's weather and mail, at any pace.
import ./boat { Pace }

pub table Day | title: Str  | pace: Pace | has_dogs: Bool | has_rain: Bool | has_fog: Bool {
  monday      | "Monday"    | :sunday    | false          | false          | false
  tuesday     | "Tuesday"   | :weekday   | true           | false          | false
  wednesday   | "Wednesday" | :weekday   | false          | true           | false
  thursday    | "Thursday"  | :weekday   | false          | false          | true
  friday      | "Friday"    | :express   | true           | true           | false
}

pub fn Day.next(self) -> Day? { Day.all.get(Int(self) + 1) }
