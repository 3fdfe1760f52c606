part of rows

pub proof fn stretch_is_unrolled(stretches: [Stretch], index: Int) {
  spec start = unrolled(stretches[..index]).size
  spec end = unrolled(stretches[..index + 1]).size

  require 0 <= index < stretches.size

  claim end == start + stretches[index].length and end <= unrolled(stretches).size
  claim every at in start..end { unrolled(stretches)[at] == stretches[index].plot }

  if index < stretches.size - 1 { stretch_is_unrolled(stretches[..stretches.size - 1], index) }
}

pub proof fn plots_are_known(stretches: [Stretch], plot_count: Int) {
  require are_stretches(stretches, plot_count)
  claim every plot in unrolled(stretches) { 0 <= plot < plot_count }

  if stretches.size > 0 { plots_are_known(stretches[..stretches.size - 1], plot_count) }
}

proof fn halves_appear(log: [u8], first: [u8], second: [u8], at: Int) {
  require appears_at(log, first + second, at)
  claim appears_at(log, first, at) and appears_at(log, second, at + first.size)

  prove every k in 0..first.size { log[at + k] == (first + second)[k] }
  prove every k in 0..second.size { log[at + first.size + k] == (first + second)[first.size + k] }
}

proof fn stretch_appears(log: [u8], stretches: [Stretch], start: Int, index: Int) {
  require appears_at(log, encoding_of(stretches), start), 0 <= index < stretches.size
  claim appears_at(
    log,
    pair_encoding(stretches[index].plot, stretches[index].length),
    start + encoding_of(stretches[..index]).size,
  )

  (earlier, last) = (stretches[..stretches.size - 1], stretches[stretches.size - 1])
  halves_appear(log, encoding_of(earlier), pair_encoding(last.plot, last.length), start)
  if index < earlier.size { stretch_appears(log, earlier, start, index) }
}

proof fn number_reads_back(log: [u8], number: Size, at: Int) {
  require appears_at(log, leb128.encoding(number), at)
  claim leb128.end(log[at..], 0) == leb128.encoding(number).size
    and leb128.first(log[at..]) == number

  leb128.reads_back(log[at..], u64(number))
}
