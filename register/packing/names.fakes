// Cuts a text into names of these sizes, sound or not, as a forged file could.
pub fn forged_names(text: Str, sizes: [Int]) -> Names {
  Names { text, byte_totals: Packed.totals_of(sizes) }
}
