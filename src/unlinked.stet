// Finds the stations that were divided between groups of assessors with no chain between them.
// Nothing is adjusted across such groups, so nobody knows what the draw did to a score there.
import json { Json }
import ./groups
import ./sheet { Candidate, Sheet, marks_at }

// Those of one linked group who marked at a station, and the numbers of those they marked there.
pub data GroupAtStation is Json { assessors: List<Text>, candidates: List<Int> }

pub data UnlinkedStation is Json { station: Text, groups: List<GroupAtStation> }

// ## What should be found

pub spec fn has_marked_at(candidates: [Candidate], position: Int, assessor: Int) -> Bool {
  any candidate in candidates {
    marks_at(candidate, position).any(mark => mark.assessor == assessor)
  }
}

// The numbers of those whom anyone in the group marked at the station, in the sheet's order.
pub spec fn marked_by(candidates: [Candidate], position: Int, group: [Size]) -> [Int] {
  candidates
    .filter(candidate => marks_at(candidate, position).any(mark => group.has(mark.assessor)))
    .map(candidate => candidate.number)
}

// How many of the groups gave a mark at the station.
pub spec fn group_count(sheet: Sheet, linked: [List<Size>], position: Int) -> Int {
  linked.count(group => marked_by(sheet.candidates, position, group).size > 0)
}

pub spec fn is_unlinked(sheet: Sheet, linked: [List<Size>], position: Int) -> Bool {
  opaque

  group_count(sheet, linked, position) > 1
}

pub spec fn shows_group(shown: GroupAtStation, sheet: Sheet, position: Int, group: [Size]) -> Bool {
  opaque

  present = group.filter(assessor => has_marked_at(sheet.candidates, position, assessor))
  shown.candidates == marked_by(sheet.candidates, position, group)
    and shown.assessors == present.map(assessor => sheet.assessor_names.get(assessor) else "")
}

// Each group that marked at the station is shown once, and nothing else is.
pub spec fn shows_groups(
  found: [GroupAtStation],
  sheet: Sheet,
  linked: [List<Size>],
  position: Int,
) -> Bool {
  opaque

  found.size == group_count(sheet, linked, position)
    and (every shown in found {
      shown.candidates.size > 0
        and any group in linked { shows_group(shown, sheet, position, group) }
    })
    and every group in linked {
      if marked_by(sheet.candidates, position, group).size > 0 {
        any shown in found { shows_group(shown, sheet, position, group) }
      }
    }
}

pub spec fn are_found(unlinked_at: [UnlinkedStation?], sheet: Sheet, linked: [List<Size>]) -> Bool {
  opaque

  unlinked_at.size == sheet.stations.size and every i in 0..unlinked_at.size {
    (unlinked_at[i] is not none) == is_unlinked(sheet, linked, i)
      and if unlinked_at[i] is some(found) {
        found.station == sheet.stations[i].name and shows_groups(found.groups, sheet, linked, i)
      }
  }
}

// ## Finding it

// Returns an item for each station, which is none unless several groups marked there.
pub fn by_station(sheet: Sheet, linked: [List<Size>]) -> List<UnlinkedStation?> {
  proved require groups.are_the_chains(sheet, linked)
  claim are_found(result, sheet, linked)

  List.filled_by(sheet.stations.size, position => {
    found = groups_at(sheet, linked, position)
    if found.size < 2 { return none }
    UnlinkedStation { station: sheet.stations[position].name, groups: found }
  })
}

// The sheet's candidates are in rising order, so each group's first is its lowest.
fn groups_at(sheet: Sheet, linked: [List<Size>], position: Size) -> List<GroupAtStation> {
  proved require groups.are_the_chains(sheet, linked)
  claim result.size == group_count(sheet, linked, position)
  claim shows_groups(result, sheet, linked, position)

  membership = groups.membership(sheet, linked)
  var numbers = List.filled(linked.size, List<Int>())
  for at, candidate in sheet.candidates {
    invariant every i in 0..linked.size {
      numbers[i] == marked_by(sheet.candidates[..at], position, linked[i])
    }

    group = membership.group_that_gave(candidate.marks[position]) else continue
    numbers[group].push(candidate.number)
  }

  has_marked = who_marked(sheet, position)
  every_group = List.filled_by(linked.size, group => {
    present = linked[group].filter(assessor => has_marked[assessor])
    GroupAtStation {
      assessors: present.map(assessor => sheet.assessor_names[assessor]),
      candidates: numbers[group],
    }
  })

  prove every i in 0..linked.size { shows_group(every_group[i], sheet, position, linked[i]) }
  every_group
    .filter(group => not group.candidates.is_empty())
    .sorted_by(group => group.candidates[0])
}

// Says of each assessor whether they marked at the station.
fn who_marked(sheet: Sheet, position: Size) -> List<Bool> {
  claim result.size == sheet.assessor_names.size
  claim every a in 0..result.size { result[a] == has_marked_at(sheet.candidates, position, a) }

  var has_marked = List.filled(sheet.assessor_names.size, false)
  for candidate in sheet.candidates {
    marks = candidate.marks[position]
    spec before = has_marked
    for i, mark in marks {
      invariant every a in 0..has_marked.size {
        has_marked[a] == (before[a] or marks[..i].any(done => done.assessor == a))
      }

      has_marked[mark.assessor] = true
    }
  }

  has_marked
}

// Assessors on two sides that share no candidate are in different groups, so both are counted.
pub proof fn two_sides_are_unlinked(
  sheet: Sheet,
  linked: [List<Size>],
  position: Size,
  side: [Size],
  insider: Size,
  outsider: Size,
) {
  require groups.are_the_chains(sheet, linked)
  require groups.is_closed(sheet, side), side.has(insider), not side.has(outsider)
  require insider < sheet.assessor_names.size, has_marked_at(sheet.candidates, position, insider)
  require outsider < sheet.assessor_names.size, has_marked_at(sheet.candidates, position, outsider)
  claim is_unlinked(sheet, linked, position)

  ours = linked.find_where(group => group.has(insider)) else return
  theirs = linked.find_where(group => group.has(outsider)) else return

  // The insider's chain can't leave their side, so it doesn't reach the outsider.
  groups.stays_on_one_side(sheet, linked[ours], side)
  prove ours != theirs  // So two groups are counted.
  prove marked_by(sheet.candidates, position, linked[ours]).size > 0
  prove marked_by(sheet.candidates, position, linked[theirs]).size > 0
}
