// Why the lines that the code builds from each area make up the text of src/output_rules.stet.
part of output

// An area's line, from what the area holds.
spec fn area_line(area: Area, minimum: Int, columns: Columns) -> [u8] {
  opaque
  area.name.bytes
    + count_columns(area.sale_count, area.trimmed.size, area.used.size)
    + figure_columns(area.used, minimum, columns)
    + "\n"
}

spec fn area_lines(areas: [Area], minimum: Int, columns: Columns) -> [u8] {
  areas.flat_map(area => area_line(area, minimum, columns))
}

proof fn report_is_its_lines(studied: Study, whole: Area, minimum: Int, cod_limit: Int) {
  require whole.name == "*", is_jurisdiction(whole, studied.sales, studied.trim)

  spec columns = Columns.measures(cod_limit)
  claim report_text(studied, minimum, cod_limit)
    == "neighborhood,sales,trimmed,used,median,cod,prd,uniformity,equity\n".bytes
      + area_lines(studied.neighborhoods, minimum, columns)
      + area_line(whole, minimum, columns)

  area_lines_are_about(studied, minimum, columns)
  area_line_is_about(whole, range_list(0, studied.sales.size), studied, minimum, columns)
}

proof fn level_report_is_its_lines(
  studied: Study,
  whole: Area,
  pooled: Estimate?,
  minimum: Int,
  standard: Standard,
) {
  require whole.name == "*", is_jurisdiction(whole, studied.sales, studied.trim)
  require is_estimated(pooled, whole.used, minimum, standard)

  spec columns = Columns.levels(standard, overall_median(studied))
  claim level_report_text(studied, minimum, standard)
    == "neighborhood,sales,trimmed,used,median,lower,upper,level,relative,factor\n".bytes
      + area_lines(studied.neighborhoods, minimum, columns)
      + level_line(whole, pooled, standard, "-").bytes

  area_lines_are_about(studied, minimum, columns)
  level_line_is_area_line(whole, pooled, minimum, standard, "-", none)
  area_line_is_about(
    whole,
    range_list(0, studied.sales.size),
    studied,
    minimum,
    :levels(standard, none),
  )
}

proof fn area_lines_are_about(studied: Study, minimum: Int, columns: Columns) {
  claim area_lines(studied.neighborhoods, minimum, columns)
    == neighborhood_lines(studied.neighborhoods, studied, minimum, columns)

  prove every area in studied.neighborhoods {
    area_line(area, minimum, columns) == line_about(
      area.name.bytes,
      members(studied.sales, area.name.bytes),
      studied,
      minimum,
      columns,
    )
  } by {
    area_line_is_about(area, members(studied.sales, area.name.bytes), studied, minimum, columns)
  }
}

// The order of an area's sales doesn't show in its line.
proof fn area_line_is_about(
  area: Area,
  positions: [Int],
  studied: Study,
  minimum: Int,
  columns: Columns,
) {
  require every at in positions { 0 <= at < studied.sales.size }
  require area.sale_count == positions.size
  require is_permutation(area.trimmed, trimmed_among(studied.sales, studied.trim, positions))
  require is_permutation(area.used, used_among(studied.sales, studied.trim, positions))
  claim area_line(area, minimum, columns)
    == line_about(area.name.bytes, positions, studied, minimum, columns)

  columns_ignore_order(
    area.used,
    used_among(studied.sales, studied.trim, positions),
    minimum,
    columns,
  )
}

proof fn ascii_is_a_byte_each(text: [u8]) {
  require every c in text { c < 128 }
  claim text.char_count() == text.size

  if text.size > 0 { ascii_is_a_byte_each(text[..text.size - 1]) }
}

// Whether this is what `estimate` returns for these sales.
spec fn is_estimated(own: Estimate?, used: [Valuation], minimum: Int, standard: Standard) -> Bool {
  (own is none) == (used.size < minimum)
    and if own is some(found) { is_estimate_of(found, used, standard.confidence) }
}

// `*` has the rules' median, and it has one if any neighborhood does.
proof fn overall_is_known(
  studied: Study,
  whole: Area,
  pooled: Estimate?,
  minimum: Int,
  standard: Standard,
) {
  require is_jurisdiction(whole, studied.sales, studied.trim)
  require whole.used.size == studied.neighborhoods.sum(area => area.used.size)
  require is_estimated(pooled, whole.used, minimum, standard)
  claim if pooled is some(found) { found.median() == overall_median(studied) }
  claim every area in studied.neighborhoods {
    if area.used.size >= minimum { pooled is not none }
  }

  spec all = range_list(0, studied.sales.size)
  figures_ignore_order(whole.used, used_among(studied.sales, studied.trim, all))
}

// Whether this is a neighborhood's line in the level report. If `*` has no printed median, the
// neighborhood is suppressed too, and its line is the same whatever that median is.
spec fn is_level_line(
  line: [u8],
  area: Area,
  minimum: Int,
  standard: Standard,
  overall: PrintedRatio?,
) -> Bool {
  every median: Int {
    if overall is none or overall == some(median) {
      line == area_line(area, minimum, :levels(standard, median))
    }
  }
}

proof fn neighborhood_line_is_area_line(
  area: Area,
  own: Estimate?,
  minimum: Int,
  standard: Standard,
  overall: PrintedRatio?,
) {
  require is_estimated(own, area.used, minimum, standard)
  require if own is not none { overall is not none }

  spec line = level_line(area, own, standard, relative_word(own, overall))
  claim is_level_line(line.bytes, area, minimum, standard, overall)

  prove every median: Int {
    if overall is none or overall == some(median) {
      line == area_line(area, minimum, :levels(standard, median))
    }
  } by {
    if overall is none or overall == some(median) {
      level_line_is_area_line(area, own, minimum, standard, relative_word(own, overall), median)
    }
  }
}

proof fn level_line_is_area_line(
  area: Area,
  own: Estimate?,
  minimum: Int,
  standard: Standard,
  relative: Str,
  overall: Int?,
) {
  require is_estimated(own, area.used, minimum, standard)
  require relative.bytes == relative_column(area.used, minimum, standard, overall)
  claim level_line(area, own, standard, relative)
    == area_line(area, minimum, :levels(standard, overall))

  if own is some(found) {
    follows_the_rules(found, area.used, standard)
    has_interval = k_of(area.used.size, standard.confidence) > 0
    level = level_of(area.used, standard)
    prove figure_or_dash(found.median()) == figure_if(true, median_of(area.used))
    prove figure_or_dash(found.interval?.lower)
      == figure_if(has_interval, lower_of(area.used, standard.confidence))
    prove figure_or_dash(found.interval?.upper)
      == figure_if(has_interval, upper_of(area.used, standard.confidence))
    prove against_law(found, standard).level_word.bytes == level_word(level)
    prove figure_or_dash(correcting_factor(found, standard))
      == figure_if(level is :under | :over, factor_of(area.used, standard.level))
  }
}
