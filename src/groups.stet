// Which assessors are joined by chains of shared candidates.
import ./sheet { Mark, Sheet }

// Two assessors share a candidate if both marked them at the same station.
pub spec fn share_a_candidate(sheet: Sheet, a: Int, b: Int) -> Bool {
  any candidate in sheet.candidates {
    any marks in candidate.marks {
      marks.any(mark => mark.assessor == a) and marks.any(mark => mark.assessor == b)
    }
  }
}

pub spec fn shares_nobody(sheet: Sheet, assessor: Int) -> Bool {
  every other in 0..sheet.assessor_names.size {
    other == assessor or not share_a_candidate(sheet, assessor, other)
  }
}

// Everyone shares a candidate with someone earlier in the list, so a chain joins them to its first.
pub spec fn is_chained(sheet: Sheet, group: [Size]) -> Bool {
  every i in 1..group.size {
    any j in 0..i { share_a_candidate(sheet, group[j], group[i]) }
  }
}

// Nobody in the group shares a candidate with anyone outside it, so no chain leads out.
pub spec fn is_closed(sheet: Sheet, group: [Size]) -> Bool {
  every candidate in sheet.candidates {
    every marks in candidate.marks {
      if marks.any(mark => group.has(mark.assessor)) { marks.all(mark => group.has(mark.assessor)) }
    }
  }
}

pub spec fn has_no_repeats(group: [Size]) -> Bool {
  every i in 0..group.size {
    every j in 0..i { group[j] != group[i] }
  }
}

// Each group is everyone on one chain, and every assessor is in exactly one group.
pub spec fn are_the_chains(sheet: Sheet, groups: [List<Size>]) -> Bool {
  (every group in groups { is_one_chain(sheet, group) })
    and (every assessor in 0..sheet.assessor_names.size {
      groups.any(group => group.has(assessor))
    })
    and are_apart(groups)
}

pub spec fn is_one_chain(sheet: Sheet, group: [Size]) -> Bool {
  group.size > 0
    and group.all(assessor => assessor < sheet.assessor_names.size)
    and has_no_repeats(group)
    and is_chained(sheet, group)
    and is_closed(sheet, group)
}

pub spec fn are_apart(groups: [List<Size>]) -> Bool {
  every i in 0..groups.size {
    every j in 0..i { groups[i].all(assessor => not groups[j].has(assessor)) }
  }
}

// Each group is a list of assessors, and someone who shares no candidate is in a group alone.
pub fn linked_groups(sheet: Sheet) -> List<List<Size>> {
  claim are_the_chains(sheet, result)

  links = links_in(sheet)
  var groups = List<List<Size>>(), is_placed = List.filled(links.size, false)
  for first in 0..links.size {
    invariant every a in 0..links.size { is_placed[a] == groups.any(found => found.has(a)) }

    if is_placed[first] { continue }
    group = group_of(first, links)
    prove is_closed(sheet, group)
    prove every found in groups { group.all(a => not found.has(a)) } by {
      stays_on_one_side(sheet, group, found)
    }

    spec was_placed = is_placed
    for at, assessor in group {
      invariant every a in 0..links.size { is_placed[a] == (was_placed[a] or group[..at].has(a)) }

      is_placed[assessor] = true
    }

    groups.push(group)
  }

  groups
}

// For each assessor, the position of their group among the linked groups.
pub data Membership { positions: List<Size?> }

pub fn membership(sheet: Sheet, linked: [List<Size>]) -> Membership {
  positions: List<Size?> = List.filled_by(sheet.assessor_names.size, assessor => {
    linked.find_where(group => group.has(assessor))
  })

  Membership { positions }
}

// Takes one candidate's marks at one station, and returns the position of the group that gave them,
// or none if there are none. Their assessors share the candidate, so they're all in one group.
pub fn Membership.group_that_gave(self, marks: [Mark]) -> Size? {
  first = try marks.first()
  some(@positions[first.assessor] else panic("every assessor is in a group"))
}

// A chain is either wholly inside a closed group or wholly outside it.
pub proof fn stays_on_one_side(sheet: Sheet, chain: [Size], side: [Size]) {
  require is_chained(sheet, chain), is_closed(sheet, side)
  claim every i in 0..chain.size { side.has(chain[i]) == side.has(chain[0]) }
}

// An assessor is in a group alone exactly when they share nobody.
pub proof fn alone_means_unshared(sheet: Sheet, group: [Size]) {
  require is_one_chain(sheet, group)
  claim every i in 0..group.size { shares_nobody(sheet, group[i]) == (group.size == 1) }

  if group.size > 1 {
    prove share_a_candidate(sheet, group[0], group[1])
    prove every i in 1..group.size { not shares_nobody(sheet, group[i]) }
  }
}

spec fn is_square(links: [List<Bool>]) -> Bool { links.all(row => row.size == links.size) }

spec fn is_link(links: [List<Bool>], a: Int, b: Int) -> Bool { links.get(a)?.get(b) == true }

spec fn links_all(links: [List<Bool>], marks: [Mark]) -> Bool {
  every one in marks {
    every other in marks { is_link(links, one.assessor, other.assessor) }
  }
}

spec fn has_only_true_links(sheet: Sheet, links: [List<Bool>]) -> Bool {
  every a in 0..links.size {
    every b in 0..links[a].size {
      if links[a][b] { share_a_candidate(sheet, a, b) }
    }
  }
}

// Returns a square table that says, for each two assessors, whether they share a candidate.
fn links_in(sheet: Sheet) -> List<List<Bool>> {
  claim result.size == sheet.assessor_names.size and is_square(result)
  claim has_only_true_links(sheet, result)
  claim every candidate in sheet.candidates {
    every marks in candidate.marks { links_all(result, marks) }
  }

  count = sheet.assessor_names.size
  var links = List.filled(count, List.filled(count, false))
  for candidate in sheet.candidates {
    for marks in candidate.marks {
      for one in marks {
        for other in marks { links[one.assessor][other.assessor] = true }
      }
    }
  }

  links
}

spec fn follows_links(group: [Size], links: [List<Bool>]) -> Bool {
  every i in 1..group.size {
    any j in 0..i { links.get(group[j])?.get(group[i]) == true }
  }
}

// Returns `first`, and then everyone whom a chain of links leads to.
fn group_of(first: Size, links: [List<Bool>]) -> List<Size> {
  claim result.first() == first and has_no_repeats(result)
  claim result.all(assessor => assessor < links.size)
  claim follows_links(result, links)
  claim every a in result {
    every b in 0..links[a].size {
      if links[a][b] { result.has(b) }
    }
  }

  var group: List<Size> = [first], next = 0
  while next < group.size {
    for other, is_linked in links[group[next]] {
      if is_linked and not group.has(other) { group.push(other) }
    }

    next += 1
  }

  group
}
