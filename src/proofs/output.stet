part of output

// An area's line, from what the area holds.
spec fn area_line(area: Area, minimum: Int, cod_limit: Int) -> [u8] {
  opaque
  area.name.bytes
    + count_columns(area.sale_count, area.trimmed.size, area.used.size)
    + figure_columns(area.used, minimum, cod_limit)
    + "\n"
}

// The order of an area's sales doesn't show in its line.
proof fn area_line_is_about(
  area: Area,
  positions: [Int],
  studied: Study,
  minimum: Int,
  cod_limit: Int,
) {
  require every at in positions { 0 <= at < studied.sales.size }
  require area.sale_count == positions.size
  require is_permutation(area.trimmed, trimmed_among(studied.sales, studied.t, positions))
  require is_permutation(area.used, used_among(studied.sales, studied.t, positions))
  claim area_line(area, minimum, cod_limit)
    == line_about(area.name.bytes, positions, studied, minimum, cod_limit)

  used = used_among(studied.sales, studied.t, positions)
  figures_ignore_order(area.used, used)
  prove figure_columns(area.used, minimum, cod_limit) == figure_columns(used, minimum, cod_limit)
}

proof fn ascii_is_a_byte_each(text: [u8]) {
  require every c in text { c < 128 }
  claim text.char_count() == text.size

  if text.size > 0 { ascii_is_a_byte_each(text[..text.size - 1]) }
}
