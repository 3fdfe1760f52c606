part of layouts

spec fn Layouts.has_run(self, layout: Int, run: Int) -> Bool {
  0 <= layout < @size() and @run_totals.values()[layout] <= run < @run_totals.values()[layout + 1]
}

// Where a run's first door is among its layout's.
spec fn Layouts.offset(self, layout: Int, run: Int) -> Int {
  (@door_totals.values().get(run) else 0) - @doors_before(layout)
}

proof fn size_of_layout(layouts: Layouts, layout: Int) {
  require layouts.is_valid(), 0 <= layout < layouts.size()
  claim layouts.expanded(layout).size
    == layouts.doors_before(layout + 1) - layouts.doors_before(layout)
  claim layouts.expanded(layout).size > 0
}

proof fn door_is(layouts: Layouts, layout: Int, run: Int, index: Int) {
  spec steps = index - layouts.offset(layout, run)

  require layouts.is_valid(), layouts.has_run(layout, run)
  require layouts.offset(layout, run) <= index < layouts.offset(layout, run + 1)

  claim 0 <= index < layouts.expanded(layout).size and layouts.steps.values()[run] > 0
  claim layouts.expanded(layout)[index]
    == layouts.firsts.values()[run] + steps * layouts.steps.values()[run]
  claim layouts.firsts.values()[run] <= layouts.expanded(layout)[index] <= numbers.number_codes

  size_of_layout(layouts, layout)
  prove layouts.expanded(layout)[index] == layouts.door(layouts.doors_before(layout) + index)
  prove layouts.steps.values()[run] > 0 and layouts.last_door(run) <= numbers.number_codes
}

// The run that has one of a layout's doors.
spec fn Layouts.run_of(self, layout: Int, index: Int) -> Int {
  opaque

  require @is_valid(), 0 <= layout < @size(), 0 <= index < @expanded(layout).size
  claim @has_run(layout, result) and @offset(layout, result) <= index < @offset(layout, result + 1)

  proof size_of_layout(self, layout)

  order.owner(@door_totals.values(), @doors_before(layout) + index)
}

proof fn next_door_is_higher(layouts: Layouts, layout: Int, index: Int) {
  require layouts.is_valid(),
    0 <= layout < layouts.size(),
    0 < index < layouts.expanded(layout).size
  claim layouts.expanded(layout)[index - 1] < layouts.expanded(layout)[index]

  run = layouts.run_of(layout, index)
  door_is(layouts, layout, run, index)
  if index == layouts.offset(layout, run) {
    door_is(layouts, layout, run - 1, index - 1)
    prove layouts.last_door(run - 1) < layouts.firsts.values()[run]
  } else {
    door_is(layouts, layout, run, index - 1)
  }
}

pub proof fn doors_rise(layouts: Layouts, layout: Int) {
  spec doors = layouts.expanded(layout)

  require layouts.is_valid(), 0 <= layout < layouts.size()

  claim doors.size > 0 and order.is_rising(doors)
  claim every door in doors { 0 <= door <= numbers.number_codes }

  all = layouts.expanded(layout)
  prove every i in 1..all.size { all[i - 1] < all[i] } by {
    next_door_is_higher(layouts, layout, i)
  }

  prove every i in 0..all.size { 0 <= all[i] <= numbers.number_codes } by {
    door_is(layouts, layout, layouts.run_of(layout, i), i)
  }
}

proof fn firsts_are_sorted(layouts: Layouts, layout: Int) {
  spec totals = layouts.run_totals.values()

  require layouts.is_valid(), 0 <= layout < layouts.size()

  claim order.is_sorted_within(layouts.firsts.values(), totals[layout], totals[layout + 1])

  doors_rise(layouts, layout)
  start = layouts.run_totals.values()[layout]
  prove every j in start..layouts.run_totals.values()[layout + 1] {
    every i in start..j { layouts.firsts.values()[i] <= layouts.firsts.values()[j] }
  } by {
    door_is(layouts, layout, i, layouts.offset(layout, i))
    door_is(layouts, layout, j, layouts.offset(layout, j))
  }
}

// A door can only be in the last run that starts at or before it.
proof fn only_one_run_has(layouts: Layouts, layout: Int, run: Int, door: Int) {
  spec firsts = layouts.firsts.values()
  spec doors = layouts.expanded(layout)
  spec offset = layouts.offset(layout, run)

  require layouts.is_valid(), layouts.has_run(layout, run)
  require not layouts.has_run(layout, run - 1) or firsts[run] <= door
  require not layouts.has_run(layout, run + 1) or door < firsts[run + 1]

  claim 0 <= offset
    and layouts.offset(layout, run + 1) <= doors.size
    and layouts.steps.values()[run] > 0
  claim every i in 0..doors.size {
    if offset <= i < layouts.offset(layout, run + 1) {
      doors[i] == firsts[run] + (i - offset) * layouts.steps.values()[run]
    } else {
      doors[i] != door
    }
  } by {
    if layouts.offset(layout, run) <= i < layouts.offset(layout, run + 1) {
      door_is(layouts, layout, run, i)
    }
  }

  doors_rise(layouts, layout)
  door_is(layouts, layout, run, layouts.offset(layout, run))
  if layouts.has_run(layout, run + 1) {
    door_is(layouts, layout, run + 1, layouts.offset(layout, run + 1))
  }
}
