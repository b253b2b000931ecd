// Why removing the refused sales can't put another neighborhood past its cap (P14).
part of refusal

proof fn untouched_if_within_cap(sales: [Sale], trim: Trim, name: [u8]) {
  spec rest = sales.filter(sale => not is_refused(sale, sales, trim))
  claim if not has_too_many_beyond(ratios_in(sales, name), trim) {
    ratios_in(rest, name) == ratios_in(sales, name)
  }

  members_by_filter(sales, name)
  members_by_filter(rest, name)
  prove if not has_too_many_beyond(ratios_in(sales, name), trim) {
    every n in 0..=sales.size {
      sales[..n]
          .filter(sale => not is_refused(sale, sales, trim))
          .filter(sale => sale.neighborhood.bytes == name)
        == sales[..n].filter(sale => sale.neighborhood.bytes == name)
    }
  }
}
