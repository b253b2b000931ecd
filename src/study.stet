// Sorts the sales into neighborhoods, and each one's into trimmed and used (R5 and R8).
import ./sales { Sale }
import ./summary { Valuation }
import ./trimming { DoubledFactor, trimmed_positions }

// A neighborhood, or the whole jurisdiction. `trimmed` holds positions in the list of all sales.
pub data Area { name: Text, sale_count: Int, trimmed: List<Int>, used: List<Valuation> }

// Returns the neighborhoods in ascending byte order.
pub fn neighborhoods(sales: [Sale], t: DoubledFactor) -> List<Area> {
  var members = Map<Str, List<Int>>()
  for at, sale in sales { members.get_or_insert(sale.neighborhood, []).push(at) }

  var areas = members.map((name, positions) => trim_neighborhood(name, positions, sales, t))
  areas.sort_by(area => area.name[..])
  areas
}

fn trim_neighborhood(name: Str, positions: [Int], sales: [Sale], t: DoubledFactor) -> Area {
  valuations = positions.map(at => sales[at].valuation)
  outliers = Set.of(trimmed_positions(valuations.map(valuation => valuation.ratio), t))

  var area = Area { name, sale_count: positions.size, trimmed: [], used: [] }
  for index, at in positions {
    if outliers.has(index) { area.trimmed.push(at) } else { area.used.push(valuations[index]) }
  }

  area
}

// R8. Suppressed neighborhoods count too, and nothing is trimmed again.
pub fn jurisdiction(areas: [Area]) -> Area {
  Area {
    name: "*",
    sale_count: areas.sum(area => area.sale_count),
    trimmed: areas.flat_map(area => area.trimmed),
    used: areas.flat_map(area => area.used),
  }
}
