part of rows

pub proof fn stretch_is_unrolled(stretches: [Stretch], index: Int) {
  spec start = unrolled(stretches[..index]).size
  spec end = unrolled(stretches[..index + 1]).size

  require 0 <= index < stretches.size

  claim end == start + stretches[index].length and end <= unrolled(stretches).size
  claim every at in start..end { unrolled(stretches)[at] == stretches[index].plot }

  if index < stretches.size - 1 { stretch_is_unrolled(stretches[..stretches.size - 1], index) }
}

pub proof fn plots_are_known(stretches: [Stretch], plot_count: Int) {
  require are_stretches(stretches, plot_count)
  claim every plot in unrolled(stretches) { 0 <= plot < plot_count }

  if stretches.size > 0 { plots_are_known(stretches[..stretches.size - 1], plot_count) }
}

proof fn stretch_appears(log: [u8], stretches: [Stretch], start: Int, index: Int) {
  require appears_at(log, encoding_of(stretches), start), 0 <= index < stretches.size
  claim appears_at(
    log,
    pair_encoding(stretches[index].plot, stretches[index].length),
    start + encoding_of(stretches[..index]).size,
  )

  (earlier, last) = (stretches[..stretches.size - 1], stretches[stretches.size - 1])
  if index < earlier.size { stretch_appears(log, earlier, start, index) }
}
