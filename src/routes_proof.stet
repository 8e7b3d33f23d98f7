// Why the search finds shortest routes. Every length that it records can be driven, and when it
// ends, no aisle square is more than one step further away than a neighbor that leads into it.
part of routes

spec fn is_sound(aisles: Aisles, start: Point, found: Distances, longest: Int) -> Bool {
  found.steps.columns == aisles.columns and found.steps.rows == aisles.rows and every point: Point {
    if found.to(point) is some(length) {
      length <= longest and can_drive(aisles, start, point, length)
    }
  }
}

spec fn is_within(aisles: Aisles, found: Distances, point: Point, limit: Int) -> Bool {
  if is_aisle(aisles, point) { found.to(point) is some(length) and length <= limit } else { true }
}

spec fn is_settled(aisles: Aisles, found: Distances, point: Point) -> Bool {
  length = found.to(point) else return true
  is_reached(aisles, found, point, Point { x: point.x, y: point.y - 1 }, length + 1)
    and is_reached(aisles, found, point, Point { x: point.x + 1, y: point.y }, length + 1)
    and is_reached(aisles, found, point, Point { x: point.x, y: point.y + 1 }, length + 1)
    and is_reached(aisles, found, point, Point { x: point.x - 1, y: point.y }, length + 1)
}

spec fn is_reached(aisles: Aisles, found: Distances, from: Point, to: Point, limit: Int) -> Bool {
  not is_open(aisles, from, to) or is_within(aisles, found, to, limit)
}

// Each square that's an aisle in `fewer` is the same in `more`, or is two-way there.
pub spec fn allows_no_more(fewer: Aisles, more: Aisles) -> Bool {
  every point: Point {
    aisle_at(fewer, point) is none
      or aisle_at(more, point) is some(:two_way)
      or aisle_at(more, point) == aisle_at(fewer, point)
  }
}

proof fn spare_steps_do_no_harm(aisles: Aisles, start: Point, end: Point, steps: Int, more: Int) {
  require steps <= more
  claim if can_drive(aisles, start, end, steps) { can_drive(aisles, start, end, more) }
  decreases steps + 1

  if steps >= 0 and is_aisle(aisles, end) {
    spare_steps_do_no_harm(aisles, start, Point { x: end.x, y: end.y - 1 }, steps - 1, more - 1)
    spare_steps_do_no_harm(aisles, start, Point { x: end.x + 1, y: end.y }, steps - 1, more - 1)
    spare_steps_do_no_harm(aisles, start, Point { x: end.x, y: end.y + 1 }, steps - 1, more - 1)
    spare_steps_do_no_harm(aisles, start, Point { x: end.x - 1, y: end.y }, steps - 1, more - 1)
  }
}

proof fn nothing_is_shorter(
  aisles: Aisles,
  start: Point,
  found: Distances,
  end: Point,
  steps: Int,
) {
  require is_within(aisles, found, start, 0)
  require every point: Point { is_settled(aisles, found, point) }
  claim if can_drive(aisles, start, end, steps) { is_within(aisles, found, end, steps) }
  decreases steps + 1

  if steps >= 0 and is_aisle(aisles, end) {
    nothing_is_shorter(aisles, start, found, Point { x: end.x, y: end.y - 1 }, steps - 1)
    nothing_is_shorter(aisles, start, found, Point { x: end.x + 1, y: end.y }, steps - 1)
    nothing_is_shorter(aisles, start, found, Point { x: end.x, y: end.y + 1 }, steps - 1)
    nothing_is_shorter(aisles, start, found, Point { x: end.x - 1, y: end.y }, steps - 1)
  }
}

proof fn settled_is_shortest(aisles: Aisles, start: Point, found: Distances) {
  require is_within(aisles, found, start, 0)
  require every point: Point { is_settled(aisles, found, point) }
  require every point: Point {
    if found.to(point) is some(length) { can_drive(aisles, start, point, length) }
  }

  claim every end: Point { is_shortest(aisles, start, end, found.to(end)) }

  prove every end: Point, steps: Int {
    can_drive(aisles, start, end, steps) == (found.to(end) is some(needed) and needed <= steps)
  } by {
    nothing_is_shorter(aisles, start, found, end, steps)
    if found.to(end) is some(needed) and needed <= steps {
      spare_steps_do_no_harm(aisles, start, end, needed, steps)
    }
  }
}

pub proof fn more_aisle_does_no_harm(
  fewer: Aisles,
  more: Aisles,
  start: Point,
  end: Point,
  steps: Int,
) {
  require allows_no_more(fewer, more)
  claim if can_drive(fewer, start, end, steps) { can_drive(more, start, end, steps) }
  decreases steps + 1

  if steps >= 0 and is_aisle(fewer, end) {
    more_aisle_does_no_harm(fewer, more, start, Point { x: end.x, y: end.y - 1 }, steps - 1)
    more_aisle_does_no_harm(fewer, more, start, Point { x: end.x + 1, y: end.y }, steps - 1)
    more_aisle_does_no_harm(fewer, more, start, Point { x: end.x, y: end.y + 1 }, steps - 1)
    more_aisle_does_no_harm(fewer, more, start, Point { x: end.x - 1, y: end.y }, steps - 1)
  }
}

pub proof fn shortest_is_unique(
  aisles: Aisles,
  start: Point,
  end: Point,
  one: Size?,
  other: Size?,
) {
  require is_shortest(aisles, start, end, one), is_shortest(aisles, start, end, other)
  claim one == other

  if one is some(steps) { prove can_drive(aisles, start, end, steps) }
  if other is some(steps) { prove can_drive(aisles, start, end, steps) }
}
