part of output

// An area's line, from what the area holds.
spec fn area_line(area: Area, minimum: Int, columns: Columns) -> [u8] {
  opaque
  area.name.bytes
    + count_columns(area.sale_count, area.trimmed.size, area.used.size)
    + figure_columns(area.used, minimum, columns)
    + "\n"
}

// The order of an area's sales doesn't show in its line.
proof fn area_line_is_about(
  area: Area,
  positions: [Int],
  studied: Study,
  minimum: Int,
  columns: Columns,
) {
  require every at in positions { 0 <= at < studied.sales.size }
  require area.sale_count == positions.size
  require is_permutation(area.trimmed, trimmed_among(studied.sales, studied.trim, positions))
  require is_permutation(area.used, used_among(studied.sales, studied.trim, positions))
  claim area_line(area, minimum, columns)
    == line_about(area.name.bytes, positions, studied, minimum, columns)

  columns_ignore_order(
    area.used,
    used_among(studied.sales, studied.trim, positions),
    minimum,
    columns,
  )
}

proof fn ascii_is_a_byte_each(text: [u8]) {
  require every c in text { c < 128 }
  claim text.char_count() == text.size

  if text.size > 0 { ascii_is_a_byte_each(text[..text.size - 1]) }
}

// Whether this is what `estimate` returns for these sales.
spec fn is_estimated(own: Estimate?, used: [Valuation], minimum: Int, standard: Standard) -> Bool {
  (own is none) == (used.size < minimum)
    and if own is some(found) { is_estimate_of(found, used, standard.confidence) }
}

proof fn relative_word_is_column(
  used: [Valuation],
  own: Estimate?,
  minimum: Int,
  standard: Standard,
  overall: PrintedRatio?,
  median: Int,
) {
  require is_estimated(own, used, minimum, standard)
  require if own is not none { overall is some(printed) and printed == median }
  claim relative_word(own, overall).bytes == relative_column(used, minimum, standard, median)
}

proof fn level_line_is_area_line(
  area: Area,
  own: Estimate?,
  minimum: Int,
  standard: Standard,
  relative: Str,
  overall: Int?,
) {
  require is_estimated(own, area.used, minimum, standard)
  require relative.bytes == relative_column(area.used, minimum, standard, overall)
  claim level_line(area, own, standard, relative)
    == area_line(area, minimum, :levels(standard, overall))

  if own is some(found) {
    follows_the_rules(found, area.used, standard)
    has_interval = k_of(area.used.size, standard.confidence) > 0
    level = level_of(area.used, standard)
    prove figure_or_dash(found.median()) == figure_if(true, median_of(area.used))
    prove figure_or_dash(found.interval?.lower)
      == figure_if(has_interval, lower_of(area.used, standard.confidence))
    prove figure_or_dash(found.interval?.upper)
      == figure_if(has_interval, upper_of(area.used, standard.confidence))
    prove against_law(found, standard).level_word.bytes == level_word(level)
    prove figure_or_dash(correcting_factor(found, standard))
      == figure_if(level is :under | :over, factor_of(area.used, standard.level))
  }
}
