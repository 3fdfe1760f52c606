// A street's runs, gaps and exceptions as one list, in order of position. Each is called a mark.
//
// A mark gives the plot at its own position. From there to the next mark, every position has the
// plot of the latest run, or is vacant if no run has started.

import ./sides { Sides }

// Marks that share a position come in this order, and the last one gives its plot.
pub type Kind = run | gap | exception

// `before` is the running total: how many of the street's addresses come before the position.
pub data Mark { kind: Kind, position: Size, plot: Size, before: Size }

// `total` is how many addresses the street has.
pub data Plan { sides: Sides = Sides { even: 0, odd: 0 }, total: Size = 0, marks: List<Mark> = [] }

// A house number that has at least one address.
pub data Occupied { number: u32, plot: Size }

// A position, the plot that's there, and how many of the street's addresses come before it.
pub data Spot { position: Size, plot: Size, before: Int }
