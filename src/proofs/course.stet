// Why the boat always makes headway: it loses ground only on a slope, and is on one at a time.
part of boat

// How far the boat has gone when it turns out at this column.
spec fn Course.turns_out_at(self, start: Int) -> Int {
  start * column_width + @detours.count(other => other < start) * detour_delay
}

// How much of this distance was along the slopes of the first `count` detours.
spec fn Course.sloped(self, count: Int, distance: Int) -> Int {
  if count <= 0 or count > @detours.size { return 0 }
  gone = distance - @turns_out_at(@detours[count - 1])
  @sloped(count - 1, distance)
    + min(max(gone, 0), slope_length)
    + min(max(gone - slope_length - level_length, 0), slope_length)
}

proof fn count_grows(starts: [Int], start: Int, later: Int) {
  require start < later
  claim starts.count(other => other < later)
    >= starts.count(other => other < start) + if starts.has(start) { 1 } else { 0 }
}

proof fn slopes_never_overlap(course: Course, count: Int, from: Int, to: Int) {
  require 0 <= count <= course.detours.size, from <= to
  decreases count

  spec gain = course.sloped(count, to) - course.sloped(count, from)
  claim 0 <= gain <= to - from
  claim if count > 0 {
    spec end = course.turns_out_at(course.detours[count - 1]) + 2 * slope_length + level_length
    gain <= min(to, end) - min(from, end)
  }

  if count > 0 { slopes_never_overlap(course, count - 1, from, to) }
  if count > 1 {
    count_grows(course.detours, course.detours[count - 2], course.detours[count - 1])
  }
}

// Dividing a keel by its length, with both rounded down, leaves it very nearly a thousand long.
// 1560 is three fifths of the boat's length, which is the least that a keel reaches to the east.
proof fn scales_to_a_thousand(x: Int, y: Int, length: Int) {
  require length >= 0, length * length <= x * x + y * y < (length + 1) * (length + 1)
  claim if x >= 1560 {
    length >= 1560
      and 998 * 998
        <= (x * 1000 / length) * (x * 1000 / length) + (y * 1000 / length) * (y * 1000 / length)
        <= 1001 * 1001
  }

  if x >= 1560 {
    prove length >= 1560
    side = max(y, -y)
    east = x * 1000 / length
    south = side * 1000 / length
    prove south * south == (y * 1000 / length) * (y * 1000 / length)
    quotient_squared(x * 1000, length)
    quotient_squared(side * 1000, length)

    // The exact heading lies between the rounded one and one that's a unit longer each way.
    square = length * length
    low = east * east + south * south
    high = (east + 1) * (east + 1) + (south + 1) * (south + 1)
    prove low * square <= 1_000_000 * (x * x + y * y)
    prove 1_000_000 * (length + 1) * (length + 1) <= 1001 * 1001 * square
    prove high >= 1_000_000
  }
}

// All that turns the heading away from the keel is what the two divisions drop.
proof fn keeps_its_direction(x: Int, y: Int, length: Int) {
  claim if x >= 0 and length > 0 {
    spec skew = (x * 1000 / length) * y - (y * 1000 / length) * x
    max(skew, -skew) <= x + max(y, -y)
  }

  if x >= 0 and length > 0 {
    skew = (x * 1000 / length) * y - (y * 1000 / length) * x
    (lost_x, lost_y) = (x * 1000 % length, y * 1000 % length)
    prove skew * length == lost_y * x - lost_x * y
  }
}

proof fn quotient_squared(n: Int, divisor: Int) {
  require n >= 0, divisor > 0

  spec q = n / divisor
  claim q >= 0 and q * q * (divisor * divisor) <= n * n <= (q + 1) * (q + 1) * (divisor * divisor)
}
