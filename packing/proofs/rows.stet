part of rows

pub proof fn stretch_is_unrolled(stretches: [Stretch], index: Int) {
  spec start = unrolled(stretches[..index]).size
  spec end = unrolled(stretches[..index + 1]).size

  require 0 <= index < stretches.size

  claim end == start + stretches[index].length and end <= unrolled(stretches).size
  claim every at in start..end { unrolled(stretches)[at] == stretches[index].plot }

  if index < stretches.size - 1 { stretch_is_unrolled(stretches[..stretches.size - 1], index) }
}
