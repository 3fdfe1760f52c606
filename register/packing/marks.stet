// A street's runs, gaps and exceptions as one list, in order of position. Each is called a mark.
//
// A mark gives the plot at its own position. From there to the next mark, every position has the
// plot of the latest run, or is vacant if no run has started.

part proofs/marks

import ./plots { vacant }
import ./sides { Sides }
import ./tallies { count_before, units_on }

// Marks that share a position come in this order, and the last one gives its plot.
pub type Kind = run | gap | exception

// `before` is the running total: how many of the street's addresses come before the position.
pub data Mark { kind: Kind, position: Size, plot: Size, before: Size }

// `total` is how many addresses the street has.
pub data Plan { sides: Sides = Sides { even: 0, odd: 0 }, total: Size = 0, marks: List<Mark> = [] }

// A position, the plot that's there, and how many of the street's addresses come before it.
pub data Spot { position: Size, plot: Size, before: Int }

// Whether an expanded street has this plot here, after this many addresses.
pub spec fn Spot.is_in(self, row: [Int], counts: [Int]) -> Bool {
  @position < row.size
    and @plot == row[@position]
    and @before == count_before(row, counts, @position)
}

// The plot that some marks give a position.
pub spec fn plot_at(marks: [Mark], position: Int) -> Int {
  last = marks.last() else return vacant
  if last.covers(position) { last.plot } else { plot_at(marks[..marks.size - 1], position) }
}

pub spec fn Mark.covers(self, position: Int) -> Bool {
  @position == position or (@kind is :run and @position < position)
}

// The expanded street that some marks stand for.
pub spec fn expand(marks: [Mark], size: Int) -> [Int] {
  opaque

  claim result.size == max(size, 0)
  claim every position in 0..size { result[position] == plot_at(marks, position) }

  range_list(0, size).map(position => plot_at(marks, position))
}

pub spec fn Mark.is_before(self, other: Mark) -> Bool {
  @position < other.position or (@position == other.position and Int(@kind) < Int(other.kind))
}

// Whether the marks are in order, and each has the running total that the expanded street has
// there.
pub spec fn are_tallied(marks: [Mark], row: [Int], counts: [Int]) -> Bool {
  (every j in 0..marks.size {
    every i in 0..j { marks[i].is_before(marks[j]) }
  })
    and every mark in marks {
      mark.position < row.size
        and mark.plot < counts.size
        and (mark.kind is not :gap or mark.plot == vacant)
        and mark.before == count_before(row, counts, mark.position)
    }
}

pub spec fn Plan.row(self) -> [Int] { expand(@marks, @sides.size()) }

// What the searches rely on.
pub spec fn Plan.is_sound(self, counts: [Int]) -> Bool {
  are_tallied(@marks, @row(), counts) and @total == tallies.count_all(@row(), counts)
}

pub spec fn of_kind(marks: [Mark], kind: Kind) -> [Mark] {
  claim result.size <= marks.size

  last = marks.last() else return []
  earlier = of_kind(marks[..marks.size - 1], kind)
  if last.kind == kind { earlier + [last] } else { earlier }
}

// What writing relies on. A sound plan that has an address is always in range.
pub spec fn Plan.is_in_range(self) -> Bool {
  @marks.size > 0 and every mark in @marks {
    mark.position < @sides.size()
      and mark.before <= @total
      and (mark.kind is not :gap or mark.plot == vacant)
  }
}

// Whether they stand for the same street, though their marks may differ.
pub spec fn Plan.is_like(self, other: Plan) -> Bool {
  @sides == other.sides and @total == other.total and @row() == other.row()
}
