// Refuses a study that has more sales beyond the limits than can be trimmed (R19).
must not panic

part proofs/refusal

import ./neighborhoods { Groups, are_groups_of, members_by_filter, ratios_in }
import ./sales { Sale, line_message }
import ./trimming { Trim, exceeds_cap, falls_beyond_limits, has_too_many_beyond, is_beyond_limits }

// The lines of the sales that get a study refused, in input order.
pub data BeyondLimits { line_numbers: List<Int> }

pub fn BeyondLimits.message(self) -> Text {
  @line_numbers.map(number => line_message(number, "beyond-limits")).join("\n")
}

// R19. Whether a sale is beyond the limits, in a neighborhood that has too many like it.
pub spec fn is_refused(sale: Sale, sales: [Sale], trim: Trim) -> Bool {
  is_beyond_limits(sale.valuation.ratio, trim.limits)
    and has_too_many_beyond(ratios_in(sales, sale.neighborhood.bytes), trim)
}

pub spec fn refused_lines(sales: [Sale], trim: Trim) -> [Int] {
  sales.filter(sale => is_refused(sale, sales, trim)).map(sale => sale.line_number)
}

pub fn refuse_beyond_limits(groups: Groups, sales: [Sale], trim: Trim) {
  proved require are_groups_of(groups, sales)
  claim fails == any sale in sales { is_refused(sale, sales, trim) }
  claim if fails BeyondLimits(refusal) { refusal.line_numbers == refused_lines(sales, trim) }
  claim if succeeds {
    every name, _ in groups { not has_too_many_beyond(ratios_in(sales, name.bytes), trim) }
  }

  line_numbers = lines_to_refuse(groups, sales, trim)
  if line_numbers.size > 0 { fail BeyondLimits { line_numbers } }
}

fn lines_to_refuse(groups: Groups, sales: [Sale], trim: Trim) -> List<Int> {
  proved require are_groups_of(groups, sales)
  claim result == refused_lines(sales, trim)

  if trim.limits is none { return [] }

  var past_cap = Set<Str>()
  for name, positions in groups {
    invariant every other, _ in groups {
      past_cap.has(other)
        == (not _rest.has(other) and has_too_many_beyond(ratios_in(sales, other.bytes), trim))
    }

    if exceeds_cap(positions.map(at => sales[at].valuation.ratio), trim) { past_cap.add(name) }
  }

  prove every sale in sales {
    past_cap.has(sale.neighborhood)
      == has_too_many_beyond(ratios_in(sales, sale.neighborhood.bytes), trim)
  }

  sales
    .filter(
      sale => falls_beyond_limits(sale.valuation.ratio, trim.limits)
        and past_cap.has(sale.neighborhood)
    )
    .map(sale => sale.line_number)
}

// P14. Without the sales that it names, a refused study is accepted.
pub proof fn removing_cures(sales: [Sale], trim: Trim) {
  spec rest = sales.filter(sale => not is_refused(sale, sales, trim))
  claim every sale in rest { not is_refused(sale, rest, trim) }

  prove every sale in rest { not is_refused(sale, rest, trim) } by {
    untouched_if_within_cap(sales, trim, sale.neighborhood.bytes)
  }
}
