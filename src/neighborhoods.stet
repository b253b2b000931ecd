// Which sales each neighborhood has. Claims always name them by their positions, with `members`.
must not panic

import ./ratios { Ratio }
import ./sales { Sale }
import ./summary { Valuation }

// Each neighborhood's name, with the positions of its sales.
pub type Groups = Map<Str, List<Int>>

// The positions of a neighborhood's sales, in input order.
pub spec fn members(sales: [Sale], name: [u8]) -> [Int] {
  claim every at in result { 0 <= at < sales.size }

  range_list(0, sales.size).filter(at => sales[at].neighborhood.bytes == name)
}

pub spec fn valuations_at(sales: [Sale], positions: [Int]) -> [Valuation] {
  require every at in positions { 0 <= at < sales.size }

  positions.map(at => sales[at].valuation)
}

pub spec fn ratios_in(sales: [Sale], name: [u8]) -> [Ratio] {
  valuations_at(sales, members(sales, name)).map(valuation => valuation.ratio)
}

// Whether these are just the neighborhoods that have a sale, each with its members.
pub spec fn are_groups_of(groups: Groups, sales: [Sale]) -> Bool {
  (every sale in sales { groups.has(sale.neighborhood) }) and every name, positions in groups {
    positions.size > 0 and positions == members(sales, name.bytes)
  }
}

pub fn group_positions(sales: [Sale]) -> Groups {
  claim are_groups_of(result, sales)

  var groups = Groups()
  for at, sale in sales {
    invariant every done in 0..at { groups.has(sales[done].neighborhood) }
    invariant every name, positions in groups {
      positions.size > 0
        and positions
          == range_list(0, at).filter(done => sales[done].neighborhood.bytes == name.bytes)
    }

    groups.get_or_insert(sale.neighborhood, []).push(at)
  }

  groups
}

// Positions shift when sales are removed or reordered, so proofs about that do without them.
pub proof fn members_by_filter(sales: [Sale], name: [u8]) {
  claim valuations_at(sales, members(sales, name))
    == sales.filter(sale => sale.neighborhood.bytes == name).map(sale => sale.valuation)

  prove every n in 0..=sales.size {
    range_list(0, n)
        .filter(at => sales[at].neighborhood.bytes == name)
        .map(at => sales[at].valuation)
      == sales[..n].filter(sale => sale.neighborhood.bytes == name).map(sale => sale.valuation)
  }
}
