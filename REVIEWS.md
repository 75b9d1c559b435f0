# Reviews

## 2027-01-07, at 945fd9e

Two bugs, both seen on the built server. P is `/panels/ID`.

### Bug 1: candidates who all drew the same assessors are adjusted, and one loses a place

**Input.** An interview out of 20, a ladder out of 100, and a cutoff of 70. Ann and bob run every
interview, and bob and cat run every ladder.

| Candidate | Interview: ann, bob | Ladder: bob, cat | Raw total |
|-|-|-|-|
| 1 | 10, 12 | 55, 65 | 71 |
| 2 | 14, 16 | 70, 80 | 90 |

**Right answer.** The adjusted totals are 71 and 90, and `depends_on_adjustment` is `[]`. SPEC.md
asks how much a result depended on drawing strict or generous assessors, and here no other draw was
possible. README.md says that "nobody is adjusted if everyone drew the same assessors".

**What it did.** Both lose 4 points, and get 67 and 86. Candidate 1 is `below_cutoff` adjusted, and
`depends_on_adjustment` is `[1]`, which tells the chair that they passed by a lucky draw.
`P/offers?places=2&basis=adjusted` leaves them out, with a place unfilled, and signing off
`adjusted` with `[1,2]` gets 409 `results_changed`.

Two more inputs break the same rule:
- One assessor helps at one station. Ann gives both candidates 10 at the interview, and bob gives
  both 14. Bob alone gives them 55 and 70 at the ladder. Totals of 67 and 82 become 61 and 76.
- Both stations are out of 20, and the cutoff is 30. In the table's columns, candidate 1 gets 18, 20,
  9 and 13, and candidate 2 gets 13, 15, 14 and 18. Both total 30, so they should tie. Adjusted,
  candidate 1 has 29.50 and is `below_cutoff`, and candidate 2 has 30 and takes a single place.

### Bug 2: on a large panel, the candidates' numbers decide an offer

This is rare. It took thousands of marks, one link between two teams, and totals that fall on half a
hundredth, but it's all within the quotas.

**Input.** One station out of 1,000, a cutoff of 500, and assessors a1 to a4 and b1 to b4. The chair
asks for `P/offers?places=1&basis=adjusted`.

| Candidates | Marks |
|-|-|
| 1 | 700 from a1, 700.25 from a2 |
| 2 | 900 from b1, 900.25 from b2 |
| 3 | 400.25 from a1, 400 from a2 |
| 4 | 600.25 from b1, 600 from b2 |
| 5 | 400 from a1, 600 from b1 |
| 6 to 955 | 400 from each of a1 to a4 |
| 956 to 1905 | 400 from each of a1 to a3 |
| 1906 to 2855 | 600 from each of b1 to b4 |
| 2856 to 3805 | 600 from each of b1 to b3 |

**Right answer.** The exact fit is +10% for each a and -10% for each b. So candidates 1 and 2 both
have 800.125, which NOTES.md rounds half up to 800.13, and both are in `tied`. By its rule 13, that
holds however anyone is numbered.

**What it did.** Candidate 2 gets the offer with 800.13, and candidate 1 is in reserve with 800.12.
`depends_on_adjustment` is `[]`. Swap the numbers 6 to 955 with 956 to 1905, and 1906 to 2855 with
2856 to 3805, and the same marks give the right answer, with `depends_on_adjustment` of `[2]`.

### For the owner to decide

Each of these was seen, and could hurt someone. None is counted as a bug, since it's what a ticket or
README.md asks for, or it's how the store works.

1. **The adjustment can decide a place while `depends_on_adjustment` is `[]`.** Out of 20, with a
   cutoff of 10, ann gives candidates 1, 2 and 3 a 10, 15 and 15. Bob gives 1, 4 and 5 a 14, 16 and
   16. One place goes to 4 or 5 raw, and to 2 or 3 adjusted. Should the list cover `tied` too?
2. **The top of the scale can erase a lead.** Out of 20, ann and bob give candidate 1 a 14 and an 18.
   Ann gives candidate 2 a 20 and candidate 3 an 18, and bob marks two others. Adjusted, 2 and 3 tie
   on 20, though the same assessor put them two points apart. Should offers rank them as equal?
3. **Sign-off doesn't notice a change of order.** The chair sees the one place go to candidate 2 (15)
   over 1 (14). A second assessor gives 1 a 20. Signing off `[1,2]` gets 201, and the place is now
   candidate 1's. Should a sign-off check the offers that the chair saw?
4. **`P/offers` has no warnings.** It gave the one place to a 15 over a 14, although their assessors
   were unlinked, a correction of the 14 to 19 was pending, and a third candidate had no mark yet.
5. **The chair can't strike out a mark.** A stranger signed up as `аnn`, with a Cyrillic а, was
   seated, and gave a 0 beside ann's 9 where the pass mark was 5. After the stranger's removal, the
   candidate is still `failed_mandatory`, and only the stranger could ask to withdraw the 0.
6. **A late retry brings back a withdrawn mark.** Sent again with no `Idempotency-Key` after the
   chair approved its withdrawal, a mark gets 201 and counts, like any fresh one.
7. **A data file that's cut short is taken for a crash.** With half of it gone, as after a bad copy,
   the server started with 786 of 2,000 marks. Its log said only that 75 bytes were being removed.

### What else was tried, with nothing wrong

- 180 random panels, with mixed scales, ties, mandatory stations, corrections and withdrawals,
  against a separate model in exact fractions: every total, outcome and `unchecked_stations`, and the
  offers for each number of places on both bases. The reports were the same after a kill.
- A mandatory failure with the best total gets no place, as NOTES.md's open question describes.
- Each of a panel's GET routes as its chair, an assessor, a stranger and nobody. Deciding a
  correction in the wrong role. Two assessors with one `Idempotency-Key`. Paging 180 assignments.
- Odd scores, times, time zones, names and `places`, and unknown or doubled fields.
- 150 races among a sign-off, two scores for one mark, a correction and a new cutoff. A kill while
  six assessors were posting lost no acknowledged mark.
- It won't start on data that's in use or has a flipped bit, and does start through a link.
- slow/largest.sh passes.
