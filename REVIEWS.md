# Reviews

## 2027-01-07, at 945fd9e

Two bugs, both seen on the built server. P is `/panels/ID`.

### Bug 1: candidates who all drew the same assessors are adjusted, and one loses a place

**Input.** An interview out of 20, a ladder out of 100, and a cutoff of 70. Ann and bob run every
interview, and bob and cat run every ladder.

| Candidate | Interview: ann, bob | Ladder: bob, cat | Raw total |
|-|-|-|-|
| 1 | 10, 12 | 55, 65 | 71 |
| 2 | 14, 16 | 70, 80 | 90 |

**Right answer.** The adjusted totals are 71 and 90, and `depends_on_adjustment` is `[]`. SPEC.md
asks how much a result depended on drawing strict or generous assessors, and here no other draw was
possible. README.md says that "nobody is adjusted if everyone drew the same assessors".

**What it did.** Both lose 4 points, and get 67 and 86. Candidate 1 is `below_cutoff` adjusted, and
`depends_on_adjustment` is `[1]`, which tells the chair that they passed by a lucky draw.
`P/offers?places=2&basis=adjusted` leaves them out, with a place unfilled, and signing off
`adjusted` with `[1,2]` gets 409 `results_changed`.

Two more inputs break the same rule:
- One assessor helps at one station. Ann gives both candidates 10 at the interview, and bob gives
  both 14. Bob alone gives them 55 and 70 at the ladder. Totals of 67 and 82 become 61 and 76.
- Both stations are out of 20, and the cutoff is 30. In the table's columns, candidate 1 gets 18, 20,
  9 and 13, and candidate 2 gets 13, 15, 14 and 18. Both total 30, so they should tie. Adjusted,
  candidate 1 has 29.50 and is `below_cutoff`, and candidate 2 has 30 and takes a single place.

### Bug 2: on a large panel, the candidates' numbers decide an offer

This is rare. It took thousands of marks, one link between two teams, and totals that fall on half a
hundredth, but it's all within the quotas.

**Input.** One station out of 1,000, a cutoff of 500, and assessors a1 to a4 and b1 to b4. The chair
asks for `P/offers?places=1&basis=adjusted`.

| Candidates | Marks |
|-|-|
| 1 | 700 from a1, 700.25 from a2 |
| 2 | 900 from b1, 900.25 from b2 |
| 3 | 400.25 from a1, 400 from a2 |
| 4 | 600.25 from b1, 600 from b2 |
| 5 | 400 from a1, 600 from b1 |
| 6 to 955 | 400 from each of a1 to a4 |
| 956 to 1905 | 400 from each of a1 to a3 |
| 1906 to 2855 | 600 from each of b1 to b4 |
| 2856 to 3805 | 600 from each of b1 to b3 |

**Right answer.** The exact fit is +10% for each a and -10% for each b. So candidates 1 and 2 both
have 800.125, which NOTES.md rounds half up to 800.13, and both are in `tied`. By its rule 13, that
holds however anyone is numbered.

**What it did.** Candidate 2 gets the offer with 800.13, and candidate 1 is in reserve with 800.12.
`depends_on_adjustment` is `[]`. Swap the numbers 6 to 955 with 956 to 1905, and 1906 to 2855 with
2856 to 3805, and the same marks give the right answer, with `depends_on_adjustment` of `[2]`.

### For the owner to decide

Each of these was seen, and could hurt someone. None is counted as a bug, since it's what a ticket or
README.md asks for, or it's how the store works.

1. **The adjustment can decide a place while `depends_on_adjustment` is `[]`.** Out of 20, with a
   cutoff of 10, ann gives candidates 1, 2 and 3 a 10, 15 and 15. Bob gives 1, 4 and 5 a 14, 16 and
   16. One place goes to 4 or 5 raw, and to 2 or 3 adjusted. Should the list cover `tied` too?
2. **The top of the scale can erase a lead.** Out of 20, ann and bob give candidate 1 a 14 and an 18.
   Ann gives candidate 2 a 20 and candidate 3 an 18, and bob marks two others. Adjusted, 2 and 3 tie
   on 20, though the same assessor put them two points apart. Should offers rank them as equal?
3. **Sign-off doesn't notice a change of order.** The chair sees the one place go to candidate 2 (15)
   over 1 (14). A second assessor gives 1 a 20. Signing off `[1,2]` gets 201, and the place is now
   candidate 1's. Should a sign-off check the offers that the chair saw?
4. **`P/offers` has no warnings.** It gave the one place to a 15 over a 14, although their assessors
   were unlinked, a correction of the 14 to 19 was pending, and a third candidate had no mark yet.
5. **The chair can't strike out a mark.** A stranger signed up as `аnn`, with a Cyrillic а, was
   seated, and gave a 0 beside ann's 9 where the pass mark was 5. After the stranger's removal, the
   candidate is still `failed_mandatory`, and only the stranger could ask to withdraw the 0.
6. **A late retry brings back a withdrawn mark.** Sent again with no `Idempotency-Key` after the
   chair approved its withdrawal, a mark gets 201 and counts, like any fresh one.
7. **A data file that's cut short is taken for a crash.** With half of it gone, as after a bad copy,
   the server started with 786 of 2,000 marks. Its log said only that 75 bytes were being removed.

### What else was tried, with nothing wrong

- 180 random panels, with mixed scales, ties, mandatory stations, corrections and withdrawals,
  against a separate model in exact fractions: every total, outcome and `unchecked_stations`, and the
  offers for each number of places on both bases. The reports were the same after a kill.
- A mandatory failure with the best total gets no place, as NOTES.md's open question describes.
- Each of a panel's GET routes as its chair, an assessor, a stranger and nobody. Deciding a
  correction in the wrong role. Two assessors with one `Idempotency-Key`. Paging 180 assignments.
- Odd scores, times, time zones, names and `places`, and unknown or doubled fields.
- 150 races among a sign-off, two scores for one mark, a correction and a new cutoff. A kill while
  six assessors were posting lost no acknowledged mark.
- It won't start on data that's in use or has a flipped bit, and does start through a link.
- slow/largest.sh passes.

## 2027-01-07, at 5ad89c8

This looked where the review above didn't: drift, agreement, accounts, old data, quotas and a full
store. It found one minor bug. The code hasn't changed since that review, so its two bugs stand.

### Bug 3 (minor): on a half-full server, a repeated sign-off gets 409

**Input.** With `STET_MEMORY=256M`, eight accounts each make 200 panels of 5,000 candidates, which
still leaves room for writes. On another panel, candidates 1 to 600 all meet the cutoff. Its chair
signs them off under an `Idempotency-Key`, gets 201, and at once sends the same request again.

**Right answer.** 201 and the same record. NOTES.md says that a write which repeats a key within a
day "gets its first reply", and with seven such accounts it did.

**What it did.** 409 `already_done`. Nothing is lost: the panel is signed off, and the request gets
200 without its key. `stet doc saved_state.Database.write` describes this for replies of over 2,000
bytes, so it may be NOTES.md that promises too much.

### For the owner to decide

Each was seen on the built server. None is counted as a bug, since each follows the method that
README.md or NOTES.md gives, but the first three matter more than bug 3. A station is out of 20
unless it says otherwise.

8. **The draw can decide a mandatory station with no warning.** The ladder's pass mark is 10. Ann and
   bob give candidate 1 a 12 and a 16. Ann gives candidate 2 a 9 (11 adjusted), and bob gives
   candidate 3 a 10 (8 adjusted). Two others give everyone 15 at the interview, and the cutoff is
   20. Candidate 2 fails, as SPEC.md requires, and candidate 3 gets the second of two places. But
   both `depends_on_adjustment` lists are `[]`, and neither row has a warning. Should a row say when
   an adjusted score is on the other side of a pass mark, so that the chair can get a second mark?
9. **Raising a candidate's mark can cost them their place.** An interview, a ladder out of 100, and
   a cutoff of 75. Ann and bob each give candidates 1 and 2 a 15 at the interview. At the ladder,
   ann gives 1 a 60 and bob gives 2 a 58. Ann's 15 for candidate 1 is then corrected to 17. Adjusted,
   candidate 1 falls from 75 to 73.50, and candidate 2 rises from 73 to 75.50 and takes the offer.
   Both are in `depends_on_adjustment`. Should strictness at a small station carry to a large one?
10. **Zeros for those who drop out hide a strict assessor.** Take the first four marks of README.md's
    day, and have ann and bob each give candidates 4 and 5 a 0. Those count as agreement, so the
    adjustment shrinks from 2 to 0.67. Candidates 2 and 3 swap sides of the cutoff, and
    `depends_on_adjustment` goes from `[2,3]` to `[]`. Should such marks be left out of the fit?
11. **Drift compares unlinked groups with no warning.** Ann and bob give 16s at 09:00 and 10:00. Cat
    and dan, who share nobody with them, give 10s at 14:00 and 15:00. Nobody's marking moved, yet the
    station's adjusted marks fall by 5.77% an hour. Should `P/drift` say that a station is unlinked?
12. **A change of partner hides an assessor's drift.** At those same hours, ann gives 14, 14, 10 and
    10. Her partner always gives 14, but is bob in the morning and cat after lunch. Her
    `change_per_hour` is 0, cat is called generous, and the afternoon's candidates are adjusted down,
    from 12 to 11. The marks can't tell the two causes apart. Should the report say so, and not 0?
13. **A morning and an evening session can be read backwards.** Beside bob's 14s, ann gives 14 at
    07:00 and 08:00, and 10 at 20:00 and 21:00 on the same date. The day is taken to start at 20:00,
    so she's shown growing more generous (-1.80 an hour). With the evening an hour earlier, it's
    +1.66. Should marks from one date keep their order?
14. **Two slips about time get 200.** A mark that's sent again to add a forgotten `marked_at` keeps
    the time at which it was first posted, and only withdrawing it can change that.
    `P/drift?timezone=Europe/London`, with no underscore, is accepted, and the reply doesn't say
    which zone it used. Should either be refused?

### What else was tried, with nothing wrong

- Every figure in `P/strictness`, `P/agreement` and `P/drift` on 300 random panels, with corrections,
  withdrawals and clock changes, against a separate model in exact fractions. 299 matched. The other
  was in Europe/Tiraspol, one of 15 zones out of 597 whose hours through 2026 differ from Python's.
  The server has newer zone data (2026f against 2025b), which is the likely reason.
- 200 assessors who all mark the same 2,000 candidates, and 300,000 marks at 30 stations with
  80-character names. Each report and sign-off took under half a second, even a 97 MB `P/results`.
  A chain of 200 assessors, each 100% stricter than the next, gave those exact differences.
- The quotas on marks, corrections, candidates and panels, each with 16 callers racing for the last
  of it. A withdrawal frees exactly one mark, and a removed assessor can return to a full panel.
- Data from the first release (0a9c1aa) opens with its marks, sessions and keys, and can be corrected
  and signed off. That release then refuses to start on it, and leaves it intact.
- When the data file can't grow, marks get 507, reads go on, and no acknowledged mark is lost. A
  store that nearly fills memory restarts and gives results, though sign-ups get 503.
- Odd names at sign-up, login and seating, a logout across a kill, and a login's key sent again with
  a wrong password. Odd paths and reasons, a misspelled `pass_mark`, and scores that resemble null.
