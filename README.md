# Recruit Panel Score Balance

Firefighter candidates rotate through interviews and practical stations, and no assessor sees them
all, so a result can depend on who happened to mark it. This HTTP service collects the assessors'
marks, and uses the candidates whom two or more of them marked to estimate how strict each one is.

The chair of the panel sees each candidate's raw total beside one that's adjusted for the assessors
they drew, and is told whose result depends on the difference. The chair then chooses which totals
decide, signs the results off, and fills the places. Assessors see only their own marks.

This page shows how to run a day, what to watch out for, and what is proved. NOTES.md has the rules
that must always hold and the smaller ones, and AGENTS.md is a guide to the code.

## Running it

    stet build
    tmp/main

The server listens on `HOST` and `PORT` (127.0.0.1 and 8080), and saves its data in the folder
`DATA` (data). If it's reached by a host name, list that name in `HOSTS`.

**Run it where only your own people can reach it,** because anyone who can reach it can sign up. A
stranger could take a name that looks like a colleague's, be seated by mistake and give marks, which
only they can ask to withdraw. They could also fill the store until it refuses everyone's writes,
and you couldn't delete any of it: 13 accounts filled a 256 MB server in about half a minute.

## A short day

Start the server with no data, and paste these three blocks in turn into another terminal. They need
python3, and curl 7.82 or later.

Everyone signs up, and whoever makes a panel is its chair. The chair seats the assessors and enters
the candidates' numbers, and then the assessors post their marks. A station that has a `pass_mark`
is mandatory.

```sh
url=http://127.0.0.1:8080
field() { python3 -c "import json, sys; print(json.load(sys.stdin)['$1'])"; }
join() { curl -s $url/join -d "name=$1&password=a+long+password" | field token; }
as() {
  token=$1 route=$2; shift 2
  curl -s -w '\n' -H "Authorization: Bearer $token" "$url$route" "$@"
}
chief=$(join chief) ann=$(join ann) bob=$(join bob)

panel=/panels/$(as $chief /panels --json '{"name": "Spring intake", "cutoff": 12,
  "stations": [{"name": "ladder", "max_mark": 20, "pass_mark": 8}]}' | field id)
as $chief $panel/assessors --json '{"name": "ann"}'
as $chief $panel/assessors --json '{"name": "bob"}'
as $chief $panel/candidates --json '{"numbers": [1, 2, 3, 4]}'

as $ann $panel/marks --json '{"candidate": 1, "station": "ladder", "score": 14}'
as $bob $panel/marks --json '{"candidate": 1, "station": "ladder", "score": 18}'
as $ann $panel/marks --json '{"candidate": 2, "station": "ladder", "score": 11}'
as $bob $panel/marks --json '{"candidate": 3, "station": "ladder", "score": 13}'
as $chief $panel/results
```

Ann marks four points below Bob. So candidate 2 goes from 11 to 13 and candidate 3 from 13 to 11,
and the reply has `"depends_on_adjustment":[2,3]`. Candidate 4 is `incomplete`, and has no total.

Then Ann types 1.5 for 15. She asks for a correction, and the chair approves it and signs off.

```sh
as $ann $panel/marks --json '{"candidate": 4, "station": "ladder", "score": 1.5}'
fix=$(as $ann $panel/corrections --json '{"candidate": 4, "station": "ladder", "score": 15,
  "reason": "typed 1.5 for 15"}' | field id)
as $chief $panel/corrections
as $chief $panel/corrections/$fix -X PUT --json '{"status": "approved"}'
as $chief $panel/signoff --json '{"basis": "adjusted", "passed": [1, 2, 4]}'
as $chief $panel/results
```

Candidate 4 now has a raw total of 15 and `"corrected_stations":["ladder"]`, and the reply has the
`signoff`. Any other `passed` would have got 409 `results_changed`. Signing off can't be undone:
from here on, a new mark, correction, candidate, cutoff or seat gets 409 `signed_off`.

Three candidates have passed, but there are only two places, so the chair asks who should have them.

```sh
as $chief "$panel/offers?places=2&basis=adjusted"
as $chief "$panel/offers?places=1&basis=adjusted"
```

The `offers` go to candidates 4 (16.50) and 1 (15.50), with 2 (12.50) in `reserves`. The raw totals
would pick the same two. But a single place would go to 4 adjusted and to 1 raw, so the second reply
has `"depends_on_adjustment":[1,4]`.

## What to watch out for

Here and below, P stands for `/panels/ID`.

**When you mark**
- Leave a candidate who drops out unmarked. Zeros from two assessors count as agreement between
  them, which shrinks the adjustment for everyone else and can hide a strict assessor.
- A repeated mark keeps its first time, so sending it again can't add a forgotten `marked_at`.
- Send each mark with an `Idempotency-Key` header. A retry that has none brings back a mark that has
  since been withdrawn.

**When you decide**
- With few shared candidates, an adjusted total can be less reliable than a raw one, because a
  single disagreement is taken for strictness. Look at `shared_marks` in `P/strictness`.
- The top of the scale can erase a lead. If a strict assessor gives a 20 and an 18 out of 20, both
  may be adjusted to 20.
- Raising a mark can lower an adjusted total. It makes its assessor look more generous at every
  station, which can cost the candidate more at a large station than they gained at a small one.
- `P/offers` doesn't show pending corrections, missing marks or the warnings about stations, so read
  `P/results` too.
- Sign-off checks who passes and not their order. A late mark may have changed who gets a place, so
  read the offers again afterward.

**When you read drift**
- Drift can mislead across unlinked groups. If a generous pair marks the morning and an unlinked
  strict pair marks the afternoon, the station's marks fall although nobody's marking moved.
- It can also mislead across a change of partner. If an assessor grows stricter just as their
  partner changes, the new partner is taken to be generous, and the assessor shows no drift.
- A long day can be read backward if the panel has marks on several dates, and a break in the day is
  longer than the night. With sessions at 07:00 to 08:00 and 20:00 to 21:00, the evening is put
  first, and `change_per_hour` can have the wrong sign. Check that `hours` starts when your day did.
- The report is in UTC unless you give a `time_zone`, and a misspelling such as `timezone` is
  ignored.

**When you look after the data**
- A data file that's cut short, as by a bad copy, is taken for a crash and opens with what's left.
  So check that the marks are all there after you restore or move one.
- Back up before upgrading. The previous release, whose sign-offs make legacy panels (see below),
  won't start on data that has a new sign-off.

## Routes

An error is `{"error": CODE, "message": TEXT}`.

| Route | Who | What |
|-|-|-|
| `POST /join`, `POST /login` | anyone | Takes `name` (not an email address) and `password`, and gives a bearer `token` |
| `POST /logout` | signed in | Ends the session |
| `POST /panels` | signed in | Takes `name`, `cutoff` and `stations` |
| `GET /panels` | signed in | The panels that you chair |
| `GET /assignments` | signed in | The panels that you assess for. Pass `next` as `?from=` for more |
| `GET P`, `GET P/candidates` | chair, assessor | The stations and cutoff; the candidates' numbers |
| `POST P/marks` | assessor | Takes `candidate`, `station`, `score`, and optionally `marked_at` (RFC 3339) |
| `GET P/marks` | assessor | Your own marks |
| `POST P/corrections` | assessor | Asks to change your mark. Takes `candidate`, `station`, `score` (null to withdraw it) and `reason` |
| `GET P/corrections` | chair, assessor | In the order asked: all of them for the chair, and your own for an assessor |
| `PUT P/corrections/ID` | chair | Takes a `status` of `approved` or `declined` |
| `POST P/signoff` | chair | Takes `basis` (`raw` or `adjusted`) and `passed`, the numbers of those who meet the cutoff |
| `PUT P/cutoff` | chair | Takes `cutoff` |
| `POST P/candidates` | chair | Adds `numbers` |
| `POST P/assessors`, `GET P/assessors` | chair | Seats the member with this `name`; lists them |
| `DELETE P/assessors/ID` | chair | Removes one |
| `GET P/results` | chair | Raw and adjusted totals and outcomes, and whose place depends on the adjustment |
| `GET P/results/NUMBER` | chair | One candidate's result, with every mark behind it |
| `GET P/offers?places=N&basis=B` | chair | Fills N places (1 to 5,000), best first, by the `raw` or `adjusted` totals |
| `GET P/strictness` | chair | Each assessor's strictness, by linked group |
| `GET P/agreement` | chair | Agreement by station |
| `GET P/drift` | chair | Drift by the hour, in UTC or in `?time_zone=Europe/London` |
| `GET /healthz` | anyone | Whether it's up |

## Reading the reports

- **Totals.** A station's score is the mean of its marks, and a total adds the stations' scores. An
  outcome is the first that fits of `failed_mandatory`, `incomplete`, `below_cutoff` and
  `meets_cutoff`. In `P/results`, `depends_on_adjustment` lists the candidates whose raw and
  adjusted outcomes differ.
- **Strictness** is what's added to an assessor's marks, as a percentage of each station's
  `max_mark`, so it's negative for a generous one. It's the least-squares fit to shared candidates.
  Assessors whom a chain of shared candidates joins are a *linked group*, and each group is centered
  so that its mean mark stays put. So don't compare strictness between groups. It's null for an
  assessor who shares nobody, and a candidate whom they marked has that station in
  `unchecked_stations`.
- **Adjusted scores.** A candidate's *draw* at a station is the mean strictness of those who marked
  them there. The *mean draw* is the mean of that over everyone whom the same linked group marked at
  that station, counting each once, even if they're incomplete or have failed. The adjusted score is
  the raw score plus the draw less the mean draw, as a percentage of `max_mark`, and is held within
  the scale. `P/results/NUMBER` has each station's `mean_draw`, which is null if there's no mark or
  its assessor shares nobody.
- **Legacy panels.** A legacy panel is one that was signed off by an earlier release, which had no
  mean draws. It keeps the results that were signed, so it takes every mean draw as 0 and uses that
  release's slightly less exact fit. A panel that's signed off now is never a legacy panel.
- **Split marks.** The mean of the raw marks decides a mandatory station, so a 0 and a 10 pass a
  pass mark of 5. A row's `split_stations` names those at which one assessor passed the candidate
  and another failed them.
- **Pass marks and the draw.** An adjustment can neither pass nor fail anyone at a mandatory
  station. A row's `draw_dependent_stations` names those at which just one of the raw and adjusted
  scores is below the pass mark, so that the chair can get a second mark. Neither score is rounded
  to hundredths for this.
- **Unlinked stations.** If a station's marks came from more than one linked group, an adjustment of
  0 doesn't mean that the draw made no difference: nobody knows. `unlinked_stations` in `P/results`
  lists each such station, as `{"station": NAME, "groups": [{"assessors": [NAMES], "candidates":
  [NUMBERS]}]}`, and everyone who was marked there has it in `unchecked_stations`. To link two
  groups, have an assessor from one mark a candidate of the other's, at that station.
- **Corrections and sign-off.** Every report uses the marks as corrected. A row's `pending_stations`
  names those at which a correction awaits the chair, and `corrected_stations` those at which one
  was approved. `signoff` in `P/results` is null, or has the `basis`, `passed` and `signed_at`.
- **Offers.** Those whose outcome is `meets_cutoff` are put in order of the totals that `P/results`
  shows, so nobody who failed a mandatory station is in any list or takes up a rank. Each has a
  `candidate`, `total` and `rank`. Equal totals share a rank, as in 1, 2, 2, 4, and are listed by
  number. Those in `offers` get a place however a tie is broken, those in `tied` straddle the last
  place, and the rest are `reserves`. `places_left` is N less the offers, and the chair chooses
  which of the tied get those. Here `depends_on_adjustment` has those who are in `offers` on just
  one basis, or in `tied` on just one. Nothing is saved, and either basis can be read after
  sign-off.
- **Agreement.** `mean_gap` is how far apart two marks for one candidate usually are, as a
  percentage of `max_mark`, and `mean_adjusted_gap` is what's left after adjusting.
  `split_on_pass_mark` lists the candidates whom one assessor passed and another failed.
- **Drift** is in percent too. `assessor_strictness` compares each assessor with colleagues who saw
  the same candidates, so if two only mark together, it can't say which one moved. `station_marks`
  is the mean adjusted mark, which shows everyone moving together, but also moves with the
  candidates' ability. If all of a panel's marks fall on one date in the report's time zone, the day
  starts with the earliest. Otherwise it starts after the longest stretch of the clock with no mark,
  so that a night's work keeps its order.

## What's proved, and what's tested

These rules, which matter most to a chair, are proved:
- **A missing mark is never a zero.** A candidate has a total exactly when every station has a mark.
- **Nothing offsets a mandatory failure.** A candidate fails, raw and adjusted alike, exactly when
  their mean raw mark at a mandatory station is below its pass mark.
- **Unlinked assessors are never adjusted against each other.** If some assessors share no candidate
  with the rest, no marks that the rest give or leave out can change their strictness.
- **A draw that everyone shared moves nothing.** If everyone who was marked at a station drew the
  same assessors there, nobody's score there is adjusted, except on a legacy panel.
- **The results come from exactly the saved marks,** as corrected. Given the strictnesses, each
  total, outcome and list of stations follows "Reading the reports", and no candidate is left out.
- **The chair is told** of just those whose outcome, offer or tie depends on the adjustment, and of
  every split mark, unlinked station and pass mark that the adjustment would cross. Crossings are
  judged to a ten-billionth of a point.
- **Offers go to the best.** The three lists have exactly those who meet the cutoff, in order. There
  are never more offers than places, and nobody in the lists goes without one while someone who did
  no better has one. Given the same totals and outcomes, the candidates' numbers decide no offer.
- **A mark changes only as its assessor asked and the chair approved.** The chair decides a
  correction once, and no route removes or rewrites it.
- **A sign-off names exactly those who met the cutoff** on its basis at that moment. Only the chair
  makes one, and no route changes or removes it.
- **Only its assessor and the chair can read a saved score** or a correction's scores and reason.
  Only the chair can have a report worked out.

It's also proved that only the chair changes a panel, and never its stations. A mark or a correction
comes from a seated assessor, in their own name and within the scale, and is saved as it was sent.
An assessor's lists have all of their own and no others.

Three rules are checked as each change is saved, and aren't proved. A panel that's signed off
changes only by an assessor's removal. A mark has at most one pending correction, which prevents
sign-off. Nobody goes over a quota.

**The proofs don't show that an adjusted total is fair.** They say which marks a strictness comes
from, and not what it is, so giving everyone 0 would pass. They trust sign-in and the store, and say
nothing of a request that panics or runs out of time. Most are about the functions that the routes
call, so it's only tested that each route calls the right one and sends its answer.

These are only tested too:
- Strictness is the least-squares fit, to twelve places, and renumbering the candidates changes no
  total. Neither is promised of a legacy panel.
- The strictness, agreement and drift reports are right. They and the other reports are compared on
  random panels with a plain model, which finds the fit in exact fractions.
- The results stay as they were at sign-off, through a removal, a race, a restart and an upgrade.
- An acknowledged mark, correction, decision or sign-off survives crashes, disk faults and retries.
- An assessor can't tell from any route that someone else has given a mark or asked for a
  correction. How long a reply takes isn't tested.
- Accounts and panels are set up as described, a valid request is accepted, any other gets the right
  refusal, each listed correction shows what was saved, and the lists of corrections and of unlinked
  groups are in order.
- The built server handles the largest panel, of 400,000 marks and 20,000 corrections. That test is
  slow/largest.sh, which is run by hand, and `stet test --scripts` runs a tenth of it.

Measured by hand on that panel, each report took under half a second. The server used about 300 MB,
or 550 MB for thirty reports at once. Sign-off took up to a quarter of a second, while writes
waited.
