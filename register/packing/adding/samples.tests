// Small streets for the tests of both their forms.

import ../marks { Plan }
import ../plots { Catalog, Unit }
import ../shapes { Shapes }
import ./planner { Planner }
import ./rows { Row }

// Plot 0 is vacant, and plots 1 to 3 have that many addresses.
pub fn sample_shapes() -> Shapes {
  var catalog = Catalog.new()
  for size in 1..=3 {
    _ = catalog.add(List.filled_by(size, door => Unit { letter: 0, door }))
  }

  Shapes.of(catalog.finish().0)
}

// Puts each plot at its house number. They have to be in order of position.
pub fn row_of(plots: [(u32, Size)]) -> Row {
  var row = Row {}
  for (number, plot) in plots { row.push(number, plot) }
  row
}

// Each digit is the plot at one position of a side.
pub fn street_of(even: Str, odd: Str) -> Row {
  require (even + odd).bytes.all(digit => digit is '0'..='3')

  var street = Row {}
  for parity, side in [even, odd] {
    for at, digit in side.bytes {
      if digit != '0' { street.push(u32(2 * at + parity), digit - '0') }
    }
  }

  street
}

pub fn plan_of(row: Row, shapes: Shapes) -> Plan {
  var planner = Planner.new(shapes.size()), plan = Plan {}
  planner.plan(row, shapes, edit plan)
  plan
}

pub type Plot = Int where 0 <= it <= 3
pub type Length = Int where 1 <= it <= 12

pub fn digits_of(side: [(Plot, Length)]) -> Text {
  side.map(((plot, length)) => "{plot}".repeat(length)).join("")
}
