# Recruit Panel Score Balance

An HTTP service that totals firefighter candidates' marks, and shows how much each result depended
on drawing strict or generous assessors. NOTES.md has the open questions and the smaller rules.

## Running it

    stet build
    tmp/main

It listens on `HOST` and `PORT` (127.0.0.1:8080), and saves in the folder `DATA` (data). If it's
reached by a host name, list that in `HOSTS`.

## A short day

Everyone signs up, and whoever makes a panel is its chair. A station with a `pass_mark` is mandatory.

```sh
url=http://127.0.0.1:8080
field() { python3 -c "import json, sys; print(json.load(sys.stdin)['$1'])"; }
join() { curl -s $url/join --json "{\"name\":\"$1\",\"password\":\"a long password\"}" | field token; }
as() { token=$1 route=$2; shift 2; curl -s -w '\n' -H "Authorization: Bearer $token" "$url$route" "$@"; }
chief=$(join chief) ann=$(join ann) bob=$(join bob)

panel=/panels/$(as $chief /panels --json '{"name": "Spring intake", "cutoff": 12,
  "stations": [{"name": "ladder", "max_mark": 20, "pass_mark": 8}]}' | field id)
as $chief $panel/assessors --json '{"name": "ann"}'
as $chief $panel/assessors --json '{"name": "bob"}'
as $chief $panel/candidates --json '{"numbers": [1, 2, 3, 4]}'

as $ann $panel/marks --json '{"candidate": 1, "station": "ladder", "score": 14}'
as $bob $panel/marks --json '{"candidate": 1, "station": "ladder", "score": 18}'
as $ann $panel/marks --json '{"candidate": 2, "station": "ladder", "score": 11}'
as $bob $panel/marks --json '{"candidate": 3, "station": "ladder", "score": 13}'
as $chief $panel/results
```

Ann marks four points below Bob. So candidate 2 goes from 11 to 13 and candidate 3 from 13 to 11,
and the reply has `"depends_on_adjustment":[2,3]`. Candidate 4 is `incomplete`, and has no total.

## Routes

Here P stands for `/panels/ID`. An error is `{"error": CODE, "message": TEXT}`.

| Route | Who | What |
|-|-|-|
| `POST /join`, `POST /login` | anyone | Takes `name` and `password`, and gives a bearer `token` |
| `POST /logout` | signed in | Ends the session |
| `POST /panels` | signed in | Takes `name`, `cutoff` and `stations` |
| `GET /panels` | signed in | The panels that you chair |
| `GET /assignments` | signed in | The panels that you assess for. Pass `next` as `?from=` for more |
| `GET P`, `GET P/candidates` | chair, assessor | The stations and cutoff; the candidates' numbers |
| `POST P/marks` | assessor | Takes `candidate`, `station`, `score`, and optionally `marked_at` (RFC 3339) |
| `GET P/marks` | assessor | Your own marks |
| `PUT P/cutoff` | chair | Takes `cutoff` |
| `POST P/candidates` | chair | Adds `numbers` |
| `POST P/assessors`, `GET P/assessors` | chair | Seats the member with this `name`; lists them |
| `DELETE P/assessors/ID` | chair | Removes one |
| `GET P/results` | chair | Raw and adjusted totals and outcomes, and whose place depends on the adjustment |
| `GET P/results/NUMBER` | chair | One candidate's result, with every mark behind it |
| `GET P/strictness` | chair | Each assessor's strictness, by linked group |
| `GET P/agreement` | chair | Agreement by station |
| `GET P/drift` | chair | Drift by the hour, in UTC or in `?time_zone=Europe/London` |
| `GET /healthz` | anyone | Whether it's up |

## Reading the reports

- **Totals.** A station's score is the mean of its marks, and a total adds the stations' scores. An
  outcome is `failed_mandatory`, `incomplete`, `below_cutoff` or `meets_cutoff`: the first that fits.
- **Strictness** is what's added to an assessor's marks, as a percentage of each station's
  `max_mark`, so it's negative for a generous one. It's the least-squares fit to shared candidates,
  centered so that each linked group's mean mark stays put. Don't compare it between groups, and
  trust it less where `shared_marks` is small. It's null for an assessor who shares nobody, and a
  candidate whom they marked has that station in `unchecked_stations`.
- **Agreement.** `mean_gap` is how far apart two marks for one candidate usually are, as a percentage
  of `max_mark`, and `mean_adjusted_gap` is what's left after adjusting. `split_on_pass_mark` lists
  candidates whom one assessor passed and another failed.
- **Drift** is in percent too. `assessor_strictness` compares each assessor with colleagues who saw
  the same candidates, so if two only mark together, it can't say which one moved. `station_marks`
  is the mean adjusted mark, which shows everyone moving together, but also moves with the
  candidates' ability.

## What's proved, and what's tested

Proved:
- A candidate has a total, raw or adjusted, exactly when every station has a mark. Without one
  they're on neither side of the cutoff.
- A candidate fails, raw and adjusted alike, exactly when their mean raw mark at a mandatory station
  is below its pass mark. Anyone else who has a total is placed by comparing it with the cutoff.
- An adjusted score stays within its station's scale.
- `depends_on_adjustment` lists exactly the candidates whose two outcomes differ.
- Assessors are put in one group only if a chain of shared candidates joins them.
- No route changes or removes a mark, or changes a panel's stations. A mark comes from a seated
  assessor, in their own name, for an entered candidate and within the scale. Only the chair changes
  a panel's cutoff, assessors or candidates.
- A request can read a saved score only for its assessor or the panel's chair. That trusts sign-in
  and the store.

Only tested:
- Gathering the saved marks for a report, the arithmetic of totals, strictness, agreement and drift,
  and copying outcomes into the reply.
- That everyone on a chain is in its group, and that one group's marks never affect another's
  strictness. These are tried on generated panels.
- That an assessor can't even tell that someone else has given a mark.
- That an acknowledged mark survives crashes, disk faults, retries and races.
- The largest panel, of 400,000 marks, on the built server. Measured by hand, each report on one took
  under half a second, and the server used about 300 MB.

The quotas in NOTES.md are checked on every change.
