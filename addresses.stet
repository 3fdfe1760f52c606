// A nation's addresses, packed into a few bits apiece.

pub module

import ./packing/numbers

// The number on a house's or an apartment's door, such as 12 or 12B.
pub type Number = numbers.Number
pub type Letter = numbers.Letter
