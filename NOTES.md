# Notes

## Rules that must always hold
1. Assessors with no chain of shared candidates are never adjusted against each other.
2. A missing mark is never treated as zero.
3. Failing a mandatory station can't be offset by other scores or by any adjustment.
4. An assessor sees only their own marks and corrections, and only the chair sees anything worked
   out from marks.
5. An acknowledged mark is never lost or counted twice. It changes only as its own assessor asked
   and the chair approved, and the record of that is never lost or rewritten.
6. The chair is warned of each of these, and no warning changes a total or an outcome:
   - a candidate whose side of the cutoff, offer or tie for an offer depends on the adjustment
   - a score that the adjustment would carry across a pass mark
   - a candidate whom one assessor passed and another failed at a mandatory station
   - a station whose marks came from assessors with no chain between them, in the row of everyone
     who was marked there
7. Every total, outcome and strictness is what it would be if the marks, as corrected, had been the
   only ones given.
8. Once a panel is signed off, nothing in its results changes, even if a write races the sign-off.
9. There are never more offers than places.
10. A candidate's number never changes anyone's total, or decides whether they get an offer. The one
    exception is a legacy panel, which keeps its signed totals even if numbering put one out.
11. If everyone who was marked at a station drew the same assessors there, nobody's score there is
    adjusted, except on a legacy panel.

## Other rules
These are the ones that neither SPEC.md nor README.md gives.

### People and panels
- A chair seats a member by name without their consent, so should check the name with them first.
- A new member's name can't have an @ after its first character, since nothing here could confirm an
  email address. An older account with such a name can log in and chair, but can't be seated.
- The chair can't be an assessor on their own panel. Any assessor may mark at any of its stations.
- Someone who isn't on a panel gets 404 for it. An assessor gets 403 from the chair's routes.
- A removed assessor loses all access, but their marks still count in every report, and the chair
  can still decide their corrections. They can be seated again, until sign-off.
- Accounts, panels and candidates can't be deleted, and a password can't be changed or reset.
- Stations have different names, ignoring case. A mark has to spell its station's name exactly.
- A `max_mark` is from 1 to 1,000. Marks, pass marks and the cutoff have at most two decimal places,
  and the cutoff can't be above the highest total.
- A candidate's number is from 1 to 999,999,999, and has to be entered before it's marked.

### Requests
- A request's body is at most 64 KiB, or 1 MiB for a sign-off.
- A write to a panel that repeats an `Idempotency-Key` within a day gets its first reply, unless its
  sender has been removed from that panel. On a half-full server, a reply of over 2,000 bytes may
  not be kept, so its repeat gets 409 `already_done`, and nothing is lost.
- Going over a quota gets 409. A chair may have 200 panels. A panel may have 200 assessors (removed
  ones count) and 5,000 candidates, and from each assessor 2,000 marks and 100 corrections (whatever
  their status).
- A panel has at most 30 stations, and its name and theirs at most 80 characters.
- `GET /assignments` lists 100 panels at a time.
- A missing or bad `places` or `basis` in `P/offers` gets 400, which comes before a 403 or a 404.

### Marks and corrections
- `marked_at` is when the mark was posted, unless it's given. It can't be before 1970, or over five
  minutes ahead. A corrected mark keeps it.
- Posting the same score again gets 200 and changes nothing. A different one gets 409
  `mark_is_final`.
- A correction's station, candidate and score are checked as a mark's are. Then it's 422
  `no_such_mark` if its sender has no mark there, or 422 `same_score` if it has that score. `score`
  has to be sent, even as null. A `reason` is any 1 to 200 characters.
- While a mark's correction is pending, asking again for the same score gets 200 and that
  correction, with its first reason. Another score gets 409 `correction_pending`.
- The same decision again gets 200 and changes nothing, and the opposite gets 409 `already_decided`.
- A withdrawn mark's assessor may mark there afresh, and it doesn't count toward their quota. A
  station stays in `corrected_stations`, whatever is marked there later.

### Sign-off
- Signing off gets 409 `correction_pending` while any correction is pending, whatever `passed` has.
  Order and repeats in `passed` don't matter. Incomplete candidates don't prevent it, and stay
  incomplete.
- The same basis and numbers again get 200 and the same record, and any others get 409 `signed_off`.
  A write only gets that refusal if it would have changed the panel, and every other refusal comes
  first, even a quota's.

### Scores and totals
- One mark completes a station. Reports use the marks so far, so until sign-off a second assessor's
  mark can still change any outcome, including a failure.
- A total is rounded once, half up, to two places, and that's what is compared with the cutoff. The
  scores that it adds are kept to eight places, rounded up. Equaling the cutoff or a pass mark is
  enough.
- A strictness and a mean draw are shown to four places, but twelve are used, so an adjusted total
  that's worked out by hand from a report may differ by a hundredth or two.
- A candidate is shared only by assessors who marked them at the same station. So a panel that never
  marks a station twice gets no adjustment.
- An assessor has one strictness for all stations and hours. One shared candidate is enough to
  estimate it, and drift is reported but not corrected for.

### Warnings
- `unlinked_stations` and a row's lists of stations are always present, and name a station once, in
  the panel's order.
- A station is in `split_stations` whether the candidate passed or failed there, and that list
  agrees with `split_on_pass_mark`.
- `draw_dependent_stations` doesn't wait for the other stations' marks, and a legacy panel has it
  too. An adjusted score that's under a pass mark by less than a ten-billionth of a point may count
  as on it, since that's as exactly as a strictness is known.
- For `unlinked_stations`, someone who shares nobody is a group of one, and a chain through any
  station links. Different groups at different stations are no cause for a warning.
- `unlinked_stations` shows only the groups that marked at a station, ordered by their lowest
  candidate number there. Each has just the assessors who marked there, in the order of
  `P/strictness`, and the candidates whom they marked there, once each and ascending.

### Agreement and drift
- If two candidates tie for a station's `widest_gap`, the lower number is shown.
- Drift pools a panel's days by time of day. Each mark counts at the local time at which it was
  given, even if the clocks have changed between marks. If two stretches with no mark tie for the
  longest, the day has the earlier start. `hours` is in the order of the working day, and
  `change_per_hour` is null until there are three marks that span an hour.
