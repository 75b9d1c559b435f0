// Proves the first rule: assessors with no chain of shared candidates are never adjusted against
// each other. Nothing calls this, and none of it is built.
part of strictness

// Take any assessors who share no candidate with the rest. Whatever marks the rest then give,
// change or leave out, the strictness of these assessors stays exactly as it was.
pub proof fn outsiders_make_no_difference(one: Sheet, other: Sheet, insiders: [Size]) {
  require groups.is_closed(one, insiders), differ_only_outside(one, other, insiders)
  require estimate(one) returns _, estimate(other) returns _
  claim every assessor in insiders {
    estimate(one).strictness.get(assessor) == estimate(other).strictness.get(assessor)
  }

  prove groups.is_closed(other, insiders)
  prove every ours in estimate(one).groups {
    every theirs in estimate(other).groups {
      every assessor in insiders {
        if ours.has(assessor) and theirs.has(assessor) {
          estimate(one).strictness.get(assessor) == estimate(other).strictness.get(assessor)
        }
      }
    }
  } by {
    same_group(one, other, insiders, ours, theirs, assessor)
    same_sittings(one.candidates, other.candidates, one.stations, insiders, ours, theirs)
  }
}

// They're the same panel, and the insiders' sittings are the same.
pub spec fn differ_only_outside(one: Sheet, other: Sheet, insiders: [Size]) -> Bool {
  one.stations == other.stations
    and one.assessor_names == other.assessor_names
    and one.is_legacy() == other.is_legacy()
    and all_agree(one.candidates, other.candidates, insiders)
}

pub spec fn all_agree(ours: [Candidate], theirs: [Candidate], insiders: [Size]) -> Bool {
  ours.size == theirs.size and every i in 0..ours.size { agree(ours[i], theirs[i], insiders) }
}

pub spec fn agree(ours: Candidate, theirs: Candidate, insiders: [Size]) -> Bool {
  ours.marks.size == theirs.marks.size and every i in 0..ours.marks.size {
    if has_mark_from(insiders, ours.marks[i]) or has_mark_from(insiders, theirs.marks[i]) {
      ours.marks[i] == theirs.marks[i]
    }
  }
}

pub spec fn has_mark_from(group: [Size], marks: [Mark]) -> Bool {
  marks.any(mark => group.has(mark.assessor))
}

spec fn is_within(group: [Size], wider: [Size]) -> Bool { group.all(member => wider.has(member)) }

// An insider's group has only insiders, and has the same members in both sheets.
proof fn same_group(
  one: Sheet,
  other: Sheet,
  insiders: [Size],
  ours: [Size],
  theirs: [Size],
  assessor: Size,
) {
  require groups.is_closed(one, insiders), groups.is_closed(other, insiders)
  require differ_only_outside(one, other, insiders)
  require groups.is_one_chain(one, ours), groups.is_one_chain(other, theirs)
  require insiders.has(assessor), ours.has(assessor), theirs.has(assessor)
  claim is_within(ours, insiders) and is_within(ours, theirs) and is_within(theirs, ours)
  claim (ours.size == 1) == (theirs.size == 1)

  // Neither chain can leave the insiders.
  groups.stays_on_one_side(one, ours, insiders)
  groups.stays_on_one_side(other, theirs, insiders)

  // The sheets agree there, so each group is closed in both, and holds the other.
  prove groups.is_closed(one, theirs) and groups.is_closed(other, ours)
  groups.stays_on_one_side(one, ours, theirs)
  groups.stays_on_one_side(other, theirs, ours)
}

// So the fit is given the same sittings.
proof fn same_sittings(
  one: [Candidate],
  other: [Candidate],
  stations: [Station],
  insiders: [Size],
  ours: [Size],
  theirs: [Size],
) {
  require all_agree(one, other, insiders)
  require is_within(ours, insiders), is_within(ours, theirs), is_within(theirs, ours)
  claim own(ours, all_sittings(one, stations)) == own(theirs, all_sittings(other, stations))

  if one.is_empty() { return }
  last = one.size - 1
  same_sittings(one[..last], other[..last], stations, insiders, ours, theirs)
  same_filtered(sittings_of(one[last], stations), sittings_of(other[last], stations), ours, theirs)
}

proof fn same_filtered(one: [Sitting], other: [Sitting], ours: [Size], theirs: [Size]) {
  require one.size == other.size
  require every i in 0..one.size {
    is_own(ours, one[i]) == is_own(theirs, other[i])
      and if is_own(ours, one[i]) { one[i] == other[i] }
  }

  claim own(ours, one) == own(theirs, other)

  if one.is_empty() { return }
  same_filtered(one[..one.size - 1], other[..one.size - 1], ours, theirs)
}
