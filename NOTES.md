# Notes

## Rules that must always hold
1. Assessors with no chain of shared candidates are never adjusted against each other.
2. A missing mark is never treated as zero.
3. Failing a mandatory station can't be offset by other scores or by any adjustment.
4. An assessor sees only their own marks and corrections, and only the chair sees anything worked
   out from marks.
5. An acknowledged mark is never lost or counted twice. It changes only as its own assessor asked
   and the chair approved, and the record of that is never lost or rewritten.
6. The chair is told of every candidate whose side of the cutoff depends on the adjustment.
7. If a station's marks came from assessors with no chain between them, the results say so, for
   every candidate who was marked there.
8. If one assessor passed a candidate at a mandatory station and another failed them, that
   candidate's row says so.
9. Neither of those two warnings changes a total or an outcome, or reaches an assessor.
10. Every total, outcome and strictness is what it would be if the marks, as corrected, had been the
    only ones given.
11. Once a panel is signed off, nothing in its results changes, even if a write races the sign-off.
12. There are never more offers than places.
13. A candidate's number never changes anyone's total, or decides whether they get an offer. The one
    exception is a legacy panel, which keeps its signed totals even if numbering put one out.
14. If everyone who was marked at a station drew the same assessors there, nobody's score there is
    adjusted, except on a legacy panel.
15. The chair is told whenever the adjustment would carry a score across a pass mark, or changes who
    has an offer or is tied for one. The first warning changes no total, outcome or other list.

## Other rules
- Anyone who can reach the service may sign up. A chair seats a member by name without their
  consent, so should check the name with them first.
- A new member's name can't have an @ after its first character, since nothing here could confirm an
  email address. An older account with such a name can log in and chair, but can't be seated.
- The chair can't be an assessor on their own panel. Any assessor may mark at any of its stations.
- Someone who isn't on a panel gets 404 for it. An assessor gets 403 from the chair's routes.
- A removed assessor loses all access, but their marks still count. They can be seated again,
  until sign-off.
- Accounts, panels and candidates can't be deleted, and a password can't be changed or reset.
- Stations have different names, ignoring case. A mark has to spell its station's name exactly.
- A `max_mark` is from 1 to 1,000. Marks, pass marks and the cutoff have at most two decimal places,
  and the cutoff can't be above the highest total.
- A candidate's number is from 1 to 999,999,999, and has to be entered before it's marked.
- Posting the same score again gets 200 and changes nothing. A different one gets 409
  `mark_is_final`, since only a correction changes a mark.
- A correction's station, candidate and score are checked as a mark's are. Then it's 422
  `no_such_mark` if its sender has no mark there, or 422 `same_score` if it has that score. `score`
  has to be sent, even as null. A `reason` is any 1 to 200 characters.
- A mark has at most one pending correction. Asking again for the same score gets 200 and that
  correction, with its first reason. Another score gets 409 `correction_pending`.
- The chair can decide a correction even if its assessor has been removed. The same decision again
  gets 200 and changes nothing, and the opposite gets 409 `already_decided`.
- A corrected mark keeps its `marked_at`. A withdrawn mark is as if never given, so its assessor may
  mark there afresh, and it doesn't count toward their quota.
- A row's `pending_stations` and `corrected_stations` have the stations at which the candidate has a
  pending correction, and an approved one. A station stays corrected, whatever is marked there later.
- Signing off gets 409 `correction_pending` while any correction is pending, and otherwise 409
  `results_changed` unless `passed` has exactly those who meet the cutoff on its `basis`. Order and
  repeats don't matter. Incomplete candidates don't prevent it, and stay incomplete.
- Sign-off can't be undone. The same basis and numbers again get 200 and the same record, and any
  others get 409 `signed_off`. So does any write that would otherwise have changed the panel, except
  that the chair can still remove an assessor. Every other refusal comes first, even a quota's.
- A request's body is at most 64 KiB, or 1 MiB for a sign-off.
- A write to a panel that repeats an `Idempotency-Key` within a day gets its first reply, unless its
  sender has been removed from that panel. On a half-full server, a reply of over 2,000 bytes may
  not be kept, so its repeat gets 409 `already_done`, and nothing is lost.
- `marked_at` is when the mark was posted, unless it's given. It can't be before 1970, or over five
  minutes ahead.
- One mark completes a station. Reports use the marks so far, so until sign-off a second assessor's
  mark can still change any outcome, including a failure.
- The mean raw mark decides a mandatory station, so with a pass mark of 5, a 0 and a 10 pass.
- A row's `split_stations` has the mandatory stations at which the candidate has a raw mark below
  the pass mark and another at or above it, whether they passed or failed. It agrees with
  `split_on_pass_mark`.
- A row's `draw_dependent_stations` doesn't wait for the other stations' marks, and a legacy panel
  has it too. An adjusted score that's under a pass mark by less than a ten-billionth of a point may
  count as on it, since that's as exactly as a strictness is known.
- The cutoff is a total, so everyone who ties on it meets it. Only `P/offers` counts places, and it
  leaves a tie for the last of them to the chair.
- `P/offers` orders those whose outcome on its `basis` is `meets_cutoff`, by the totals that
  `P/results` shows. Anyone else, such as someone who failed a mandatory station, is in no list, and
  takes up no rank or place.
- `P/offers` needs `places`, a whole number from 1 to 5,000, and a `basis` of `raw` or `adjusted`.
  Anything else gets 400, which comes before a 403 or a 404. It saves nothing, and can be read on
  either basis, whichever was signed off.
- The chair chooses whether the raw or the adjusted total decides.
- A legacy panel is one that was signed off by a release that had no mean draws. It keeps its
  results, by taking every mean draw as 0. A panel that's signed off now keeps its mean draws.
- A total is rounded once, half up, to two places, and that's what is compared with the cutoff. The
  scores that it adds are kept to eight places, rounded up. Equaling the cutoff or a pass mark is
  enough. A station's score isn't rounded for its pass mark.
- A strictness and a mean draw are shown to four places, but twelve are used, so an adjusted total
  that's worked out by hand from a report may differ by a hundredth or two.
- An adjustment can't fail someone at a mandatory station either.
- A candidate is shared only by assessors who marked them at the same station. So a panel that never
  marks a station twice gets no adjustment.
- A station is unlinked when its marks come from more than one of the groups in `P/strictness`.
  Someone who shares nobody is a group of one, a chain through any station links, and a removed
  assessor's marks count. Different groups at different stations are no cause for a warning.
- `unlinked_stations` shows only the groups that marked at a station, ordered by their lowest
  candidate number there. Each has just the assessors who marked there, in the order of
  `P/strictness`, and the candidates whom they marked there, once each and ascending.
- A row's `unchecked_stations` has each station at which the candidate has a mark, if the station is
  unlinked or the mark's assessor shares nobody.
- `unlinked_stations` and a row's lists of stations are always present, and name a station once, in
  the panel's order.
- An assessor has one strictness for all stations and hours. One shared candidate is enough to
  estimate it, and drift is reported but not corrected for.
- If two candidates tie for a station's `widest_gap`, the lower number is shown.
- Drift pools a panel's days by time of day. Each mark counts at the local time at which it was
  given, even if the clocks have changed between marks. If all of the panel's marks fall on one
  local date, the working day starts with the earliest by the clock. Otherwise it starts after the
  longest stretch of the clock in which the panel has no mark (the earliest start, in a tie), so it
  may run past midnight. `hours` is in that order. `change_per_hour` is null until there are three
  marks that span an hour.
- Quotas, which get 409: 200 panels for a chair, and on each panel 200 assessors (removed ones
  count), 5,000 candidates, and from each assessor 2,000 marks and 100 corrections (whatever their
  status). A panel has at most 30 stations, and its name and theirs at most 80 characters.
