// Why the boat always makes headway: it loses ground only on a slope, and is on one at a time.
part of boat

// How far the boat has gone when it turns out at this column.
spec fn Course.turns_out_at(self, start: Int) -> Int {
  start * column_width + @detours.count(other => other < start) * detour_delay
}

// How much of this distance was along the slopes of the first `count` detours.
spec fn Course.sloped(self, count: Int, distance: Int) -> Int {
  if count <= 0 or count > @detours.size { return 0 }
  gone = distance - @turns_out_at(@detours[count - 1])
  @sloped(count - 1, distance)
    + min(max(gone, 0), slope_length)
    + min(max(gone - slope_length - level_length, 0), slope_length)
}

proof fn count_grows(starts: [Int], start: Int, later: Int) {
  require start < later
  claim starts.count(other => other < later)
    >= starts.count(other => other < start) + if starts.has(start) { 1 } else { 0 }
}

proof fn slopes_never_overlap(course: Course, count: Int, from: Int, to: Int) {
  require 0 <= count <= course.detours.size, from <= to
  decreases count

  spec gain = course.sloped(count, to) - course.sloped(count, from)
  claim 0 <= gain <= to - from
  claim if count > 0 {
    spec end = course.turns_out_at(course.detours[count - 1]) + 2 * slope_length + level_length
    gain <= min(to, end) - min(from, end)
  }

  if count > 0 { slopes_never_overlap(course, count - 1, from, to) }
  if count > 1 {
    count_grows(course.detours, course.detours[count - 2], course.detours[count - 1])
  }
}
