// Picks a few cells so that each of some sets has one of them, which is called a hitting set.
import ./grid { Hexagon }

pub type Cells = Set<Hexagon>

// Finding the fewest takes exponential time. A group that needs more than this is cut down
// greedily.
const largest_exact_cover = 4

// Puts sets that overlap, directly or through other sets, in the same group.
pub fn overlapping_groups(sets: [Cells]) -> List<List<Cells>> {
  var groups = List<List<Cells>>()
  for set in sets {
    var joined: List<Cells> = [set], apart = List<List<Cells>>()
    for group in take groups {
      if group.any(other => other.has_any(set)) { joined.append(group) } else { apart.push(group) }
    }

    apart.push(joined)
    groups = apart
  }

  groups
}

pub fn few_cells_covering(sets: [Cells]) -> Cells {
  require sets.all(set => not set.is_empty())

  Set.of(overlapping_groups(sets).flat_map(group => cover_group(group).keys()))
}

fn cover_group(sets: [Cells]) -> Cells {
  for size in 1..=largest_exact_cover {
    if cover_within(sets, size) is some(cells) { return cells }
  }

  cell = sets.flat_map(set => set.keys()).max_by(cell => sets.count(set => set.has(cell)))
    else panic("a group has a cell")
  few_cells_covering(sets.filter(set => not set.has(cell))).union(Set.of([cell]))
}

fn cover_within(sets: [Cells], size: Int) -> Cells? {
  smallest = sets.min_by(set => set.size) else return Cells()
  if size == 0 { return none }
  for cell in smallest {
    if cover_within(sets.filter(set => not set.has(cell)), size - 1) is some(rest) {
      return rest.union(Set.of([cell]))
    }
  }

  none
}
