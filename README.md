# Recruit Panel Score Balance

An HTTP service that totals firefighter candidates' marks, and shows how much each result depended
on drawing strict or generous assessors. NOTES.md has the open questions and the smaller rules.

## Running it

    stet build
    tmp/main

It listens on `HOST` and `PORT` (127.0.0.1:8080), and saves in the folder `DATA` (data). If it's
reached by a host name, list that in `HOSTS`.

**Run it where only your own people can reach it,** because anyone who can reach it can sign up. A
stranger could take a name that looks like a colleague's, be seated by mistake and give marks, which
only they can ask to withdraw. They could also fill the store until it refuses everyone's writes,
and you couldn't delete any of it: 13 accounts filled a 256 MB server in about half a minute.

## A short day

Everyone signs up, and whoever makes a panel is its chair. A station with a `pass_mark` is mandatory.

```sh
url=http://127.0.0.1:8080
field() { python3 -c "import json, sys; print(json.load(sys.stdin)['$1'])"; }
join() { curl -s $url/join --json "{\"name\":\"$1\",\"password\":\"a long password\"}" | field token; }
as() { token=$1 route=$2; shift 2; curl -s -w '\n' -H "Authorization: Bearer $token" "$url$route" "$@"; }
chief=$(join chief) ann=$(join ann) bob=$(join bob)

panel=/panels/$(as $chief /panels --json '{"name": "Spring intake", "cutoff": 12,
  "stations": [{"name": "ladder", "max_mark": 20, "pass_mark": 8}]}' | field id)
as $chief $panel/assessors --json '{"name": "ann"}'
as $chief $panel/assessors --json '{"name": "bob"}'
as $chief $panel/candidates --json '{"numbers": [1, 2, 3, 4]}'

as $ann $panel/marks --json '{"candidate": 1, "station": "ladder", "score": 14}'
as $bob $panel/marks --json '{"candidate": 1, "station": "ladder", "score": 18}'
as $ann $panel/marks --json '{"candidate": 2, "station": "ladder", "score": 11}'
as $bob $panel/marks --json '{"candidate": 3, "station": "ladder", "score": 13}'
as $chief $panel/results
```

Ann marks four points below Bob. So candidate 2 goes from 11 to 13 and candidate 3 from 13 to 11,
and the reply has `"depends_on_adjustment":[2,3]`. Candidate 4 is `incomplete`, and has no total.

Then Ann types 1.5 for 15. She asks for a correction, and the chair approves it and signs off.

```sh
as $ann $panel/marks --json '{"candidate": 4, "station": "ladder", "score": 1.5}'
fix=$(as $ann $panel/corrections --json '{"candidate": 4, "station": "ladder", "score": 15,
  "reason": "typed 1.5 for 15"}' | field id)
as $chief $panel/corrections
as $chief $panel/corrections/$fix -X PUT --json '{"status": "approved"}'
as $chief $panel/signoff --json '{"basis": "adjusted", "passed": [1, 2, 4]}'
as $chief $panel/results
```

Candidate 4 now has a raw total of 15 and `"corrected_stations":["ladder"]`, and the reply has the
`signoff`. Any other `passed` would have got 409 `results_changed`. Signing off can't be undone:
from here on, a new mark, correction, candidate, cutoff or seat gets 409 `signed_off`.

Three have passed, but there are only two places.

```sh
as $chief "$panel/offers?places=2&basis=adjusted"
as $chief "$panel/offers?places=1&basis=adjusted"
```

The `offers` go to candidates 4 (16.50) and 1 (15.50), with 2 (12.50) in `reserves`. The raw totals
would pick the same two. But a single place would go to 4 adjusted and to 1 raw, so the second reply
has `"depends_on_adjustment":[1,4]`.

## Routes

Here P stands for `/panels/ID`. An error is `{"error": CODE, "message": TEXT}`.

| Route | Who | What |
|-|-|-|
| `POST /join`, `POST /login` | anyone | Takes `name` (not an email address) and `password`, and gives a bearer `token` |
| `POST /logout` | signed in | Ends the session |
| `POST /panels` | signed in | Takes `name`, `cutoff` and `stations` |
| `GET /panels` | signed in | The panels that you chair |
| `GET /assignments` | signed in | The panels that you assess for. Pass `next` as `?from=` for more |
| `GET P`, `GET P/candidates` | chair, assessor | The stations and cutoff; the candidates' numbers |
| `POST P/marks` | assessor | Takes `candidate`, `station`, `score`, and optionally `marked_at` (RFC 3339) |
| `GET P/marks` | assessor | Your own marks |
| `POST P/corrections` | assessor | Asks to change your mark. Takes `candidate`, `station`, `score` (null to withdraw it) and `reason` |
| `GET P/corrections` | chair, assessor | In the order asked: all of them for the chair, and your own for an assessor |
| `PUT P/corrections/ID` | chair | Takes a `status` of `approved` or `declined` |
| `POST P/signoff` | chair | Takes `basis` (`raw` or `adjusted`) and `passed`, the numbers of those who meet the cutoff |
| `PUT P/cutoff` | chair | Takes `cutoff` |
| `POST P/candidates` | chair | Adds `numbers` |
| `POST P/assessors`, `GET P/assessors` | chair | Seats the member with this `name`; lists them |
| `DELETE P/assessors/ID` | chair | Removes one |
| `GET P/results` | chair | Raw and adjusted totals and outcomes, and whose place depends on the adjustment |
| `GET P/results/NUMBER` | chair | One candidate's result, with every mark behind it |
| `GET P/offers?places=N&basis=B` | chair | Fills N places (1 to 5,000), best first, by the `raw` or `adjusted` totals |
| `GET P/strictness` | chair | Each assessor's strictness, by linked group |
| `GET P/agreement` | chair | Agreement by station |
| `GET P/drift` | chair | Drift by the hour, in UTC or in `?time_zone=Europe/London` |
| `GET /healthz` | anyone | Whether it's up |

## Reading the reports

- **Totals.** A station's score is the mean of its marks, and a total adds the stations' scores. An
  outcome is `failed_mandatory`, `incomplete`, `below_cutoff` or `meets_cutoff`: the first that fits.
- **Adjusted scores.** A candidate's *draw* at a station is the mean strictness of those who marked
  them there. The *mean draw* is the mean of that over everyone whom the same linked group marked at
  that station, counting each once, even if they're incomplete or have failed. The adjusted score is
  the raw score plus the draw less the mean draw, as a percentage of `max_mark`, and is held within
  the scale. `P/results/NUMBER` has each station's `mean_draw`, which is null if there's no mark or
  its assessor shares nobody. It's 0 on a panel that was signed off before mean draws came in.
- **Split marks.** The mean decides a mandatory station, so a 0 and a 10 pass a pass mark of 5. A
  row's `split_stations` names those at which one assessor passed the candidate and another failed
  them.
- **Pass marks and the draw.** The raw marks decide a mandatory station. A row's
  `draw_dependent_stations` names those at which just one of the raw and adjusted scores is below
  the pass mark, so that the chair can get a second mark. Neither is rounded to hundredths for this.
- **Corrections.** Every report uses the marks as corrected. A row's `pending_stations` names those
  at which a correction awaits the chair, and `corrected_stations` those at which one was approved.
  `signoff` in `P/results` is null, or has the `basis`, `passed` and `signed_at`.
- **Offers.** Those whose outcome is `meets_cutoff` are put in order of total, so nobody who failed
  a mandatory station is in any list. Each has a `candidate`, `total` and `rank`. Equal totals
  share a rank, as in 1, 2, 2, 4, and are listed by number. `offers` get a place however a tie is
  broken, `tied` straddle the last place, and `reserves` are the rest. `places_left` is N less the
  offers, and the chair chooses which of the tied get those. Here `depends_on_adjustment` has those
  who are in `offers` on just one basis, or in `tied` on just one. Nothing is saved, and either
  basis can be read after sign-off. The warnings are in `P/results`, so read that too.
- **Strictness** is what's added to an assessor's marks, as a percentage of each station's
  `max_mark`, so it's negative for a generous one. It's the least-squares fit to shared candidates,
  centered so that each linked group's mean mark stays put. Don't compare it between groups, and
  trust it less where `shared_marks` is small. It's null for an assessor who shares nobody, and a
  candidate whom they marked has that station in `unchecked_stations`.
- **Unlinked stations.** If a station's marks came from more than one of those groups, an adjustment
  of 0 doesn't mean that the draw made no difference: nobody knows. `unlinked_stations` in
  `P/results` lists each such station, as `{"station": NAME, "groups": [{"assessors": [NAMES],
  "candidates": [NUMBERS]}]}`, and everyone who was marked there has it in `unchecked_stations`. To
  link two groups, have an assessor from one mark a candidate of the other's, at that station.
- **Agreement.** `mean_gap` is how far apart two marks for one candidate usually are, as a percentage
  of `max_mark`, and `mean_adjusted_gap` is what's left after adjusting. `split_on_pass_mark` lists
  candidates whom one assessor passed and another failed.
- **Drift** is in percent too. `assessor_strictness` compares each assessor with colleagues who saw
  the same candidates, so if two only mark together, it can't say which one moved. `station_marks`
  is the mean adjusted mark, which shows everyone moving together, but also moves with the
  candidates' ability.
- **When the day starts.** If all of a panel's marks fall on one date in the report's time zone,
  drift starts with the earliest. Otherwise it starts after the longest stretch of the clock with no
  mark, so that a night's work keeps its order. **That can misread a long day,** if a break in it is
  longer than the night. With sessions at 07:00 to 08:00 and 20:00 to 21:00, and any mark on another
  date, the evening is put first, and `change_per_hour` can have the wrong sign. So give your own
  `time_zone`, and check that `hours` starts when your day did.

## What's proved, and what's tested

Proved, about adjusting:
- Two assessors are in one group exactly when a chain of shared candidates joins them.
- If some assessors share no candidate with the rest, no marks that the rest give or leave out can
  change their strictness (src/isolation.stet).
- An assessor who shares nobody isn't adjusted. A candidate who only drew such assessors has the
  same raw and adjusted total.
- If everyone who was marked at a station drew the same assessors there, nobody's score there is
  adjusted, unless the panel was signed off before mean draws came in. No new sign-off counts as one
  of those.

Proved, about `P/results` and `P/results/NUMBER` (src/result_rules.stet):
- They're worked out from exactly the saved marks, as corrected. None is dropped, counted twice, or
  put under the wrong assessor, station or candidate, and no entered candidate is left out.
- A candidate has a total, raw or adjusted, exactly when every station has a mark. Without one
  they're on neither side of the cutoff.
- A raw total is the sum of the stations' mean marks, rounded as NOTES.md says. For an adjusted one,
  each mean has the candidate's draw added and the mean draw taken off, and is held between 0 and
  `max_mark`. The mean draw counts just those whom the same group marked there, once each, or is 0
  if the panel was signed off before mean draws came in.
- A candidate fails, raw and adjusted alike, exactly when their mean raw mark at a mandatory station
  is below its pass mark. Anyone else who has a total is placed by comparing it with the cutoff.
- `missing_stations`, `failed_stations`, `unchecked_stations`, `split_stations`,
  `draw_dependent_stations`, `pending_stations` and `corrected_stations` each name every station
  that they apply to and no other, in the panel's order. `signoff` is the saved record.
- If a candidate's breakdown shows a raw score on one side of a pass mark and an adjusted score on
  the other, their row says so.
- If one assessor passed a candidate at a mandatory station and another failed them, their row says
  so.
- If assessors with no chain between them marked at a station, it's in `unlinked_stations`, and in
  the row of everyone who was marked there. No other station is in `unlinked_stations`. Each entry
  has just the groups that marked there, with just who marked there and whom they marked.
- `depends_on_adjustment` lists exactly the candidates whose two outcomes differ.
- One candidate's breakdown shows each of their marks, under the name on its assessor's seat, and
  the mean draw that was used.

Proved, about `P/offers`, given the rows of `P/results` (src/offer_rules.stet):
- There are never more offers than places, and `places_left` is the difference.
- The three lists together have exactly those who meet the cutoff on that basis, with their totals
  and ranks, best first and then by number. Nobody who failed a mandatory station or lacks a mark is
  in any of them.
- Someone has an offer exactly when they'd have a place even if they lost every tie, and is in
  reserve exactly when higher totals fill every place. The others are tied. So nobody in the order
  goes without an offer while someone who did no better has one.
- With the same totals and outcomes, the same people get the offers, however they're numbered.
  That the numbers don't change an adjusted total is only tested.
- `depends_on_adjustment` has exactly those who have an offer on just one basis, or are tied on just
  one, ascending and once each.

Proved, about marks and access:
- No route changes a panel's stations. A mark comes from a seated assessor, in their own name, for
  an entered candidate and within the scale. Only the chair changes a panel's cutoff, assessors or
  candidates.
- A new mark that fits the panel is accepted, unless the checks on quotas and sign-off refuse it.
  It's saved with the score, station, candidate and time that were posted.
- The access check admits a panel's chair and its seated assessors, each in their own role, and
  nobody else. The chair can have a report worked out, and nobody else can.
- Only its assessor and the panel's chair can read a saved score, or a correction's scores and
  reason. Hiding who has marked whom, and who has asked for a correction, is only tested.
- An assessor's list has all of their own marks and no others. The reply to a posted mark doesn't
  depend on anyone else's marks (src/privacy.stet). That covers refusals too, except for a quota or
  a sign-off.

Proved, about corrections and sign-off:
- A mark is changed or removed only as the chair approves a pending correction of it. It then has
  the score that was asked for and its old `marked_at`, or is gone if it was withdrawn.
- A correction comes from a seated assessor, about their own mark and within the scale. It's saved
  with the score, station, candidate and reason that were sent.
- No route removes or rewrites a correction. The chair decides it once, and can even if its assessor
  has been removed. Asking, declining and repeating a decision change no mark.
- An assessor's list of corrections has all of their own and no others. The chair's has them all.
  That an entry shows the saved candidate, station, scores and reason is only tested.
- Only the chair signs off, and no route changes or removes that record. It has the basis and the
  numbers that were sent, and those are exactly who met the cutoff on that basis at that moment.

Checked as each change is saved, and not proved (src/state.stet):
- After sign-off, a panel's cutoff, candidates, marks, corrections and seats don't change, except
  that an assessor can be removed.
- A mark has at most one pending correction, and no panel is signed off while it has one.
- Nobody goes over a quota.

Where the proofs stop:
- They trust sign-in and the store, and say nothing of a request that panics or runs out of time.
- Except for the rules on what's saved and on who can read a score, they're about the functions that
  the routes call. That each route calls the right one and sends its answer as JSON is only tested.
- They leave out the checks on quotas and sign-off. It's only tested that those refuse nothing that
  they should allow, and that an assessor's quota counts nobody else's marks or corrections.
- They say which marks a strictness comes from, and not what it is. Giving everyone 0 would pass. So
  they don't show that an adjusted total, or an offer that rests on one, is fair.

Only tested:
- That strictness is the least-squares fit, and everything in the strictness, agreement and drift
  reports. These and the adjusted totals are checked on generated panels against a plain model
  (src/model.tests), which finds the fit in exact fractions. The same model checks each report from
  a simulated server, after random marks, corrections, removals, crashes and a sign-off.
- That a strictness is right to twelve places on large, weakly linked panels, and that neither it
  nor an offer changes when the candidates are renumbered.
- That drift follows the clock when all marks are from one date. Over several dates, that it doesn't
  depend on the hour at which a day of under twelve hours starts.
- That an unlinked station's groups and candidates are in order, that its assessors are in the order
  of `P/strictness`, and that `split_stations` agrees with `split_on_pass_mark`.
- That each mark counts at its own local time when the clocks change, forward or back.
- That stations, the cutoff, candidates and seats are saved as the chair sent them, that a removal
  takes effect, and that whoever can sign up can be seated.
- That an assessor can't tell from any other route, or from the order of their own list, that
  someone else has given a mark or asked for a correction. How long a reply takes isn't tested.
- That a fitting correction and a correct sign-off are accepted, which refusal any other gets, the
  order of the list of corrections, and that `passed` is ascending.
- That the results stay as they were at sign-off, through a removal, a racing write and a restart,
  and for a panel that was signed off before mean draws came in (test/upgrade.stet).
- That an acknowledged mark, correction, decision or sign-off survives crashes, disk faults, retries
  and races.
- On the built server, the largest panel, of 400,000 marks and 20,000 corrections, and one with
  every station unlinked and split on each of 5,000 rows. That's slow/largest.sh, which is run by
  hand; `stet test --scripts` runs a tenth of it. Measured by hand, each report on either took under
  half a second, and the server used at most about 300 MB. Thirty reports at once took about 550 MB.
  Signing off 400,000 marks took up to a quarter of a second, during which other writes wait.
