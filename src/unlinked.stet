// Finds the stations that were divided between groups of assessors with no chain between them.
// Nothing is adjusted across such groups, so nobody knows what the draw did to a score there.
import json { Json }
import ./groups
import ./sheet { Sheet }

// Those of one linked group who marked at a station, and the numbers of those they marked there.
pub data GroupAtStation is Json { assessors: List<Text>, candidates: List<Int> }

pub data UnlinkedStation is Json { station: Text, groups: List<GroupAtStation> }

pub spec fn has_marked_at(sheet: Sheet, position: Int, assessor: Int) -> Bool {
  any candidate in sheet.candidates {
    candidate.marks.get(position) is some(marks) and marks.any(mark => mark.assessor == assessor)
  }
}

// The station's marks come from more than one group.
pub spec fn is_unlinked(sheet: Sheet, linked: [List<Size>], position: Int) -> Bool {
  any i in 0..linked.size {
    any j in 0..i {
      linked[i].any(assessor => has_marked_at(sheet, position, assessor))
        and linked[j].any(assessor => has_marked_at(sheet, position, assessor))
    }
  }
}

// Returns an item for each station, which is none unless several groups marked there.
pub fn by_station(sheet: Sheet, linked: [List<Size>]) -> List<UnlinkedStation?> {
  List.filled_by(sheet.stations.size, position => {
    found = groups_at(sheet, linked, position)
    if found.size < 2 { return none }
    UnlinkedStation { station: sheet.stations[position].name, groups: found }
  })
}

// The sheet's candidates are in rising order, so each group's first is its lowest.
fn groups_at(sheet: Sheet, linked: [List<Size>], position: Size) -> List<GroupAtStation> {
  group_of = groups.by_assessor(sheet, linked)
  var numbers = List.filled(linked.size, List<Int>())
  var has_marked = List.filled(sheet.assessor_names.size, false)
  for candidate in sheet.candidates {
    marks = candidate.marks[position]
    for mark in marks { has_marked[mark.assessor] = true }

    // These marks' assessors share this candidate, so they're all in the first one's group.
    first = marks.first() else continue
    group = group_of[first.assessor] else panic("every assessor is in a group")
    numbers[group].push(candidate.number)
  }

  every_group = List.filled_by(linked.size, group => {
    present = linked[group].filter(assessor => has_marked[assessor])
    GroupAtStation {
      assessors: present.map(assessor => sheet.assessor_names[assessor]),
      candidates: numbers[group],
    }
  })

  every_group
    .filter(group => not group.candidates.is_empty())
    .sorted_by(group => group.candidates[0])
}
