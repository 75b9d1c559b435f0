// Which assessors are joined by chains of shared candidates.
import ./sheet { Sheet }

// Two assessors share a candidate if both marked them at the same station.
pub spec fn share_a_candidate(sheet: Sheet, a: Int, b: Int) -> Bool {
  any candidate in sheet.candidates {
    any marks in candidate.marks {
      marks.any(mark => mark.assessor == a) and marks.any(mark => mark.assessor == b)
    }
  }
}

// Everyone shares a candidate with someone earlier in the list, so a chain joins them to its first.
pub spec fn is_chained(sheet: Sheet, group: [Size]) -> Bool {
  every i in 1..group.size {
    any j in 0..i { share_a_candidate(sheet, group[j], group[i]) }
  }
}

// Each group is a list of assessors, and someone who shares no candidate is in a group alone.
pub fn linked_groups(sheet: Sheet) -> List<List<Size>> {
  claim every found in result { is_chained(sheet, found) }

  links = links_in(sheet)
  var groups = List<List<Size>>(), is_placed = List.filled(links.size, false)
  for first in 0..links.size {
    if is_placed[first] { continue }
    group = group_of(first, links)
    for assessor in group { is_placed[assessor] = true }
    groups.push(group)
  }

  groups
}

spec fn has_only_true_links(sheet: Sheet, links: [List<Bool>]) -> Bool {
  every a in 0..links.size {
    every b in 0..links[a].size {
      if links[a][b] { share_a_candidate(sheet, a, b) }
    }
  }
}

// Returns a square table that says, for each two assessors, whether they share a candidate.
fn links_in(sheet: Sheet) -> List<List<Bool>> {
  claim has_only_true_links(sheet, result)

  count = sheet.assessor_names.size
  var links = List.filled(count, List.filled(count, false))
  for candidate in sheet.candidates {
    for marks in candidate.marks {
      for one in marks {
        for other in marks { links[one.assessor][other.assessor] = true }
      }
    }
  }

  links
}

spec fn follows_links(group: [Size], links: [List<Bool>]) -> Bool {
  every i in 1..group.size {
    any j in 0..i { links.get(group[j])?.get(group[i]) == true }
  }
}

// Returns `first`, and then everyone whom a chain of links leads to.
fn group_of(first: Size, links: [List<Bool>]) -> List<Size> {
  claim follows_links(result, links)

  var group: List<Size> = [first], next = 0
  while next < group.size {
    for other, is_linked in links[group[next]] {
      if is_linked and not group.has(other) { group.push(other) }
    }

    next += 1
  }

  group
}
