// Which assessors are joined by chains of shared candidates.
import ./sheet { Sheet }

// Two assessors share a candidate if both marked them at the same station. Each group is a list of
// assessors, and someone who shares no candidate is in a group alone.
pub fn linked_groups(sheet: Sheet) -> List<List<Size>> {
  links = links_in(sheet)
  var groups = List<List<Size>>(), is_placed = List.filled(links.size, false)
  for first in 0..links.size {
    if is_placed[first] { continue }
    group = group_of(first, links)
    for assessor in group { is_placed[assessor] = true }
    groups.push(group)
  }

  groups
}

// Returns a square table that says, for each two assessors, whether they share a candidate.
fn links_in(sheet: Sheet) -> List<List<Bool>> {
  count = sheet.assessor_names.size
  var links = List.filled(count, List.filled(count, false))
  for candidate in sheet.candidates {
    for marks in candidate.marks {
      for one in marks {
        for other in marks { links[one.assessor][other.assessor] = true }
      }
    }
  }

  links
}

// Returns `first`, and then everyone whom a chain of links leads to.
fn group_of(first: Size, links: [List<Bool>]) -> List<Size> {
  var group: List<Size> = [first], next = 0
  while next < group.size {
    for other, is_linked in links[group[next]] {
      if is_linked and not group.has(other) { group.push(other) }
    }

    next += 1
  }

  group
}
