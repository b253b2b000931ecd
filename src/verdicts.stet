// What the rounded figures say about a group of sales (R11 and R12). A case's name is the word that
// the report prints.
must not panic

import big { Integer }

// The highest acceptable COD, in whole percent.
pub type CodLimit = Int where 5 <= it <= 100

pub type Uniformity = low | uniform | uneven
pub type Equity = progressive | neutral | regressive

// R11. `cod` is in hundredths of a percent.
pub fn uniformity(cod: Integer, limit: CodLimit) -> Uniformity {
  claim (result is :low) == (cod.value() < 500)
  claim (result is :uneven) == (cod.value() > 100 * limit)
  claim (result is :uniform) == (500 <= cod.value() <= 100 * limit)

  if cod.compare(Integer.from_int(500)) < 0 { return :low }
  if cod.compare(Integer.from_int(100 * limit)) > 0 { return :uneven }
  :uniform
}

// R12. `prd` is in thousandths.
pub fn equity(prd: Integer) -> Equity {
  // P3
  claim (result is :regressive) == (prd.value() > 1030)
  claim (result is :progressive) == (prd.value() < 980)
  claim (result is :neutral) == (980 <= prd.value() <= 1030)

  if prd.compare(Integer.from_int(1030)) > 0 { return :regressive }
  if prd.compare(Integer.from_int(980)) < 0 { return :progressive }
  :neutral
}

test "both ends of the COD's range are uniform" {
  verdicts = [499, 500, 1500, 1501].map(cod => uniformity(Integer.from_int(cod), 15))
  expect verdicts == [:low, :uniform, :uniform, :uneven]
}

test "both ends of the PRD's range are neutral" {
  verdicts = [979, 980, 1030, 1031].map(prd => equity(Integer.from_int(prd)))
  expect verdicts == [:progressive, :neutral, :neutral, :regressive]
}
