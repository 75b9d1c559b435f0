# Notes

## Open questions
- **Is a candidate "shared" only if two assessors marked them at the same station?** Taken as yes.
  A good interview and a poor ladder climb differ because of the candidate, so comparing them would
  blame the assessors. A panel that never marks a station twice therefore gets no adjustment.
- **Who fails a mandatory station when its assessors disagree?** Taken as whoever has a mean raw
  mark below the pass mark. One low mark doesn't fail a candidate if the mean passes: with a pass
  mark of 5, a 0 and a 10 pass, and only `split_on_pass_mark` says so. The alternative is that any
  fail stands.
- **Can a mistyped mark be withdrawn?** Taken as no, since the spec calls marks final. Not even the
  chair can change one. A slip on a shared candidate also moves other people's adjusted totals: 1.4
  for 14, on a pair's only shared candidate, added 6.3 points for everyone else whom that assessor
  marked, and took 6.3 from the other's candidates. The alternatives are to let the chair void a
  mark, or to ask for several shared candidates before adjusting.
- **Should the results warn that candidates were marked by unlinked groups?** Taken as no. If one
  pair marks low, another marks high and they share nobody, each row shows an adjustment of 0 and no
  `unchecked_stations`, though the draw may have decided it. Only `P/strictness` shows the two
  groups.
- **Should strangers be able to sign up?** Taken as yes, so run it where only your own people can
  reach it. A stranger can take a name that looks like a colleague's, or fill the store for good: 13
  accounts filled a 256 MB server with candidates in about half a minute, until it began refusing
  writes with 507. The alternative is to join by invitation.
- **Is the cutoff a total or a number of places?** Taken as a total, so a tie needs no breaking.
- **Which total decides?** Left to the chair, who is shown where the two disagree.

## Rules that must always hold
1. Assessors with no chain of shared candidates are never adjusted against each other.
2. A missing mark is never treated as zero.
3. Failing a mandatory station can't be offset by other scores or by any adjustment.
4. An assessor sees only their own marks, and only the chair sees anything worked out from marks.
5. A mark is final: once it's acknowledged, it's never changed, lost or counted twice.
6. The chair is told of every candidate whose side of the cutoff depends on the adjustment.

## Other rules
- Anyone may sign up. A chair seats a member by name without their consent, so should check the name
  with them first.
- A new member's name can't have an @ after its first character, since nothing here could confirm an
  email address. An older account with such a name can log in and chair, but can't be seated.
- The chair can't be an assessor on their own panel. Any assessor may mark at any of its stations.
- Someone who isn't on a panel gets 404 for it. An assessor gets 403 from the chair's routes.
- A removed assessor loses all access, but their marks still count. They can be seated again.
- Accounts, panels and candidates can't be deleted, and a password can't be changed or reset.
- Stations have different names, ignoring case. A mark has to spell its station's name exactly.
- A `max_mark` is from 1 to 1,000. Marks, pass marks and the cutoff have at most two decimal places,
  and the cutoff can't be above the highest total.
- A candidate's number is from 1 to 999,999,999, and has to be entered before it's marked.
- Posting the same score again gets 200 and changes nothing. A different one gets 409.
- A write to a panel that repeats an `Idempotency-Key` within a day gets its first reply, unless its
  sender has been removed from that panel.
- `marked_at` is when the mark was posted, unless it's given. It can't be before 1970, or over five
  minutes ahead.
- One mark completes a station. Reports use the marks so far, so a second assessor's mark can still
  change any outcome, including a failure.
- A total is rounded once, half up, to two places, and that's what is compared with the cutoff. The
  scores that it adds are kept to eight places, rounded up. Equaling the cutoff or a pass mark is
  enough. A station's score isn't rounded for its pass mark.
- A strictness is shown to four places, but twelve are used, so an adjusted total that's worked out
  by hand from a report may differ by a hundredth or two.
- An adjustment can't fail someone at a mandatory station either.
- An assessor has one strictness for all stations and hours. One shared candidate is enough to
  estimate it, and drift is reported but not corrected for.
- If two candidates tie for a station's `widest_gap`, the lower number is shown.
- Drift pools a panel's days by time of day. The working day starts after the longest stretch of
  the clock in which the panel has no mark (the earliest start, in a tie), so it may run past
  midnight, and `hours` is in that order. `change_per_hour` is null until there are three marks that
  span an hour.
- Quotas, which get 409: 200 panels for a chair, and on each panel 200 assessors (removed ones
  count), 5,000 candidates, and 2,000 marks from each assessor. A panel has at most 30 stations, and
  its name and theirs at most 80 characters.
