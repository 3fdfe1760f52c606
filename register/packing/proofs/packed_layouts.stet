part of layouts

spec fn Run.doors(self) -> [Int] {
  claim result.size == @size

  range_list(0, @size).map(index => @first + index * @step)
}

spec fn unrolled(runs: [Run]) -> [Int] {
  last = runs.last() else return []
  unrolled(runs[..runs.size - 1]) + last.doors()
}

spec fn are_runs_of(runs: [Run], totals: [Int], layouts: [List<Int>]) -> Bool {
  order.are_totals(totals, layouts.size)
    and order.is_rising(totals)
    and totals[layouts.size] == runs.size
    and (every run in runs { run.size > 0 and run.step > 0 })
    and every layout, doors in layouts {
      unrolled(runs[totals[layout]..totals[layout + 1]]) == doors
    }
}

spec fn Layouts.has_runs(self, runs: [Run]) -> Bool {
  @firsts.size == runs.size
    and @steps.size == runs.size
    and @door_totals.size == runs.size + 1
    and @door_totals.values()[0] == 0
    and every at, run in runs {
      @firsts.values()[at] == run.first
        and @steps.values()[at] == run.step
        and @door_totals.values()[at + 1] == @door_totals.values()[at] + run.size
    }
}

proof fn runs_are_in_order(packed: Layouts, runs: [Run], start: Int, end: Int) {
  spec doors = unrolled(runs[start..end])

  require packed.has_runs(runs), 0 <= start <= end <= runs.size
  require every run in runs { run.size > 0 and run.step > 0 }
  require order.is_rising(doors), every door in doors { door <= numbers.number_codes }
  decreases end

  claim packed.are_in_order(start, end)
  claim start == end or doors.last() == packed.last_door(end - 1)

  if start < end {
    (earlier, all) = (unrolled(runs[start..end - 1]), unrolled(runs[start..end]))
    prove all == earlier + runs[end - 1].doors()
    runs_are_in_order(packed, runs, start, end - 1)
    prove all[earlier.size] == runs[end - 1].first
      and all[all.size - 1] == packed.last_door(end - 1)
  }
}

proof fn runs_expand(packed: Layouts, runs: [Run], layout: Int, end: Int) {
  spec start = packed.run_totals.values()[layout]

  require packed.is_valid(), packed.has_runs(runs), 0 <= layout < packed.size()
  require start <= end <= packed.run_totals.values()[layout + 1]
  decreases end

  claim 0 <= packed.offset(layout, end) <= packed.expanded(layout).size
  claim packed.expanded(layout)[..packed.offset(layout, end)] == unrolled(runs[start..end])

  if packed.run_totals.values()[layout] < end {
    runs_expand(packed, runs, layout, end - 1)
    offset = packed.offset(layout, end - 1)
    prove every at, door in runs[end - 1].doors() {
      packed.expanded(layout)[offset + at] == door
    } by {
      door_is(packed, layout, end - 1, offset + at)
    }
  }
}

proof fn packed_runs_read_back(packed: Layouts, runs: [Run], layouts: [List<Door>]) {
  require packed.has_runs(runs), are_runs_of(runs, packed.run_totals.values(), layouts)
  require every doors in layouts { order.is_rising(doors) }
  claim packed.has_just(layouts)

  totals = packed.run_totals.values()
  order.rises_step_by_step(packed.door_totals.values())
  prove every layout in 0..layouts.size {
    packed.are_in_order(totals[layout], totals[layout + 1])
  } by {
    runs_are_in_order(packed, runs, totals[layout], totals[layout + 1])
  }

  prove every layout, doors in layouts { packed.expanded(layout) == doors } by {
    runs_expand(packed, runs, layout, totals[layout + 1])
  }
}
