// The level, uniformity and regressivity of a group of sales (R9 to R12).
must not panic

import big { Integer }
import ./median { doubled_distance, doubled_median, gap, m2_of }
import ./ratios { AdjustedPrice, Amount, Ratio, round }

pub data Valuation { adjusted: AdjustedPrice, assessed: Amount, ratio: Ratio }

// The median is in ten-thousandths, COD in hundredths of a percent and PRD in thousandths. With
// extreme amounts, the last two outgrow an Int.
pub data Figures { median: Integer, cod: Integer, prd: Integer }

// R9 and R10. Returns none if the figures are suppressed.
pub fn summarize(used: [Valuation], minimum: Int) -> Figures? {
  require minimum >= 1

  // P4
  spec n = used.size
  spec m2 = m2_of(used.map(sale => sale.ratio).sorted())
  claim (result is none) == (n < minimum)
  claim if result is some(figures) { figures.median.value() == round(m2, 200) }
  claim if result is some(figures) {
    figures.cod.value() == round(10_000 * used.sum(sale => gap(sale.ratio, m2)), n * m2)
  }

  claim if result is some(figures) {
    figures.prd.value() == round(
      1000 * used.sum(sale => sale.ratio) * used.sum(sale => sale.adjusted),
      n * 1_000_000 * used.sum(sale => sale.assessed),
    )
  }

  claim if result is some(figures) {
    figures.median.value() >= 0 and figures.cod.value() >= 0 and figures.prd.value() >= 0
  }

  if used.size < minimum { return none }

  median = doubled_median(used.map(sale => sale.ratio).sorted())
  var distances: i128 = 0, ratios: i128 = 0, adjusted: i128 = 0, assessed: i128 = 0
  for at, sale in used {
    invariant distances == used[..at].sum(done => gap(done.ratio, m2))

    distances += doubled_distance(sale.ratio, median)
    ratios += sale.ratio
    adjusted += sale.adjusted
    assessed += sale.assessed
  }

  prove median == m2
  prove distances == used.sum(sale => gap(sale.ratio, m2))
  Figures {
    median: divide_half_up(Integer.from_int(median), Integer.from_int(200)),
    cod: divide_half_up(
      Integer.from_i128(distances).mul_int(10_000),
      Integer.from_int(median).mul_int(used.size),
    ),
    prd: divide_half_up(
      Integer.from_i128(ratios).mul_int(1000).mul(Integer.from_i128(adjusted)),
      Integer.from_int(used.size).mul_int(1_000_000).mul(Integer.from_i128(assessed)),
    ),
  }
}

fn divide_half_up(dividend: Integer, divisor: Integer) -> Integer {
  proved require divisor.value() > 0
  claim result.value() == round(dividend.value(), divisor.value())

  division = dividend.mul_int(2).add(divisor).div_rem_floor(divisor.mul_int(2)) else never
  division.quotient
}
