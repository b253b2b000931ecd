// Why a neighborhood has sales refused exactly when it's past its cap.
part of refusal

proof fn all_are_within_caps(groups: Groups, sales: [Sale], trim: Trim) {
  require every sale in sales { not is_refused(sale, sales, trim) }
  claim every name, _ in groups { not has_too_many_beyond(ratios_in(sales, name.bytes), trim) } by {
    some_are_refused(sales, trim, name.bytes)
  }
}

proof fn some_are_refused(sales: [Sale], trim: Trim, name: [u8]) {
  claim if has_too_many_beyond(ratios_in(sales, name), trim) {
    any sale in sales { is_refused(sale, sales, trim) }
  }
}

proof fn untouched_if_within_cap(sales: [Sale], trim: Trim, name: [u8]) {
  spec rest = sales.filter(sale => not is_refused(sale, sales, trim))
  claim if not has_too_many_beyond(ratios_in(sales, name), trim) {
    ratios_in(rest, name) == ratios_in(sales, name)
  }

  members_by_filter(sales, name)
  members_by_filter(rest, name)
  prove if not has_too_many_beyond(ratios_in(sales, name), trim) {
    every n in 0..=sales.size {
      sales[..n]
          .filter(sale => not is_refused(sale, sales, trim))
          .filter(sale => sale.neighborhood.bytes == name)
        == sales[..n].filter(sale => sale.neighborhood.bytes == name)
    }
  }
}
