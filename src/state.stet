// The stored data, and the rules that it follows. Rows are kept in memory, and each change is
// synced to a log on disk before its response is sent.
import server/private_rows { Private }
import server/saved_state { Tx }
import server/store
import ./scoring { Name, Points, Score, Signoff, Station }

pub type Stations = List<Station> where 1 <= it.size <= 30, "must have 1 to 30 stations"
pub type Cutoff = Points where 0 <= it <= 30_000

// One round of recruitment. `chair` is a member's id.
pub data Panel { name: Name, chair: Text, stations: Stations, cutoff: Cutoff }

pub data PanelIndexes { chair: store.Index<Text> }

pub PanelIndexes is store.Indexes<Text, Panel> {
  fn add_keys(edit self, _id: Text, panel: Panel) { @chair.add(panel.chair) }
}

// An assessor's seat on a panel. It's kept when they're removed, since their marks still count.
pub data Seat { name: Text, is_active: Bool }

pub data SeatIndexes { active_member: store.Index<Text> }

pub SeatIndexes is store.Indexes<(Text, Text), Seat> {
  fn add_keys(edit self, key: (Text, Text), seat: Seat) {
    if seat.is_active { @active_member.add(key.1) }
  }
}

// Candidates are known only by number.
pub data Candidate {}

pub data Mark { assessor: Text, score: Score, marked_at: Moment }

// The panel, the assessor, the station's position in the panel, and the candidate's number. So an
// assessor has at most one mark for a candidate at a station.
pub type MarkKey = (Text, Text, Int, Int)

pub type Reason = Text where 1 <= it.char_count() <= 200, "must have 1 to 200 characters"
pub type Status = pending | approved | declined

// An assessor's request to change one of their marks, and what became of it.
pub data Correction {
  assessor: Text,
  station: Int,  // its position in the panel
  candidate: Int,
  old_score: Score,
  new_score: Score?,  // none to withdraw the mark
  reason: Reason,
  status: Status,
  requested_at: Moment,
  decided_at: Moment?,
}

pub fn Correction.mark_key(self, panel_id: Str) -> MarkKey {
  (panel_id, @assessor, @station, @candidate)
}

// The panel and the correction's id. Ids sort in the order that they were made.
pub type CorrectionKey = (Text, Text)

pub data CorrectionIndexes {
  assessor: store.Index<(Text, Text)>,  // by panel and member
  pending_mark: store.Index<MarkKey>,
  pending_panel: store.Index<Text>,
}

pub CorrectionIndexes is store.Indexes<CorrectionKey, Private<Correction>> {
  fn add_keys(edit self, key: CorrectionKey, stored: Private<Correction>) {
    correction = stored.read_for_index(@assessor)
    @assessor.add((key.0, correction.assessor))

    if correction.status == :pending {
      @pending_mark.add_unique(correction.mark_key(key.0))  // So a mark has at most one.
      @pending_panel.add(key.0)
    }
  }
}

pub type CorrectionTable =
  store.Table<CorrectionKey, Private<Correction>, store.InMemory, CorrectionIndexes>

pub type State {
  pub panels: store.Table<Text, Panel, store.InMemory, PanelIndexes> = store.Table(),

  // By panel and member.
  pub seats: store.Table<(Text, Text), Seat, store.InMemory, SeatIndexes> = store.Table(),

  // By panel and number.
  pub candidates: store.Table<(Text, Int), Candidate> = store.Table(),

  // A mark's owner is its panel. It can only be read through access.stet.
  pub marks: store.Table<MarkKey, Private<Mark>> = store.Table(),

  // These are as private as marks.
  pub corrections: CorrectionTable = store.Table(),

  // By panel.
  pub signoffs: store.Table<Text, Signoff> = store.Table(),
}

pub State is store.Tables

pub const database = saved_state.Database<State>.new()

pub fn State.is_chair(self, panel_id: Str, member_id: Str) -> Bool {
  claim result == (@panels.row(panel_id) is some(panel) and panel.chair == member_id)

  @panels.get(panel_id) is some(panel) and panel.chair == member_id
}

pub fn State.is_assessor(self, panel_id: Str, member_id: Str) -> Bool {
  claim result == (@seats.row((panel_id, member_id)) is some(seat) and seat.is_active)

  @seats.get((panel_id, member_id)) is some(seat) and seat.is_active
}

// Only claims can call this. Code has to read a mark through access.stet.
pub spec fn State.saved_mark(self, key: MarkKey) -> Mark? {
  (try @marks.row(key)).read(private_rows.read_as(key.0))
}

pub spec fn State.saved_correction(self, key: CorrectionKey) -> Correction? {
  (try @corrections.row(key)).read(private_rows.read_as(key.0))
}

// In rising order.
pub fn State.candidate_numbers(self, panel_id: Str) -> List<Int> {
  claim every number: Int {
    result.has(number) == (@candidates.row((panel_id, number)) is not none)
  }

  claim result.all_distinct(number => number)

  @candidates.all().under(panel_id).keys().map(((_, number)) => number)
}

pub fn State.has_pending_correction(self, panel_id: Str) -> Bool {
  @corrections.count_by(it => it.pending_panel, panel_id) > 0
}

pub const signed_off_message: Literal = "The panel has been signed off."

pub State is saved_state.Stored {
  keeps_members = true

  // This runs after every change, whichever route made it. If a rule is broken, nothing is saved.
  fn rules(before: State, after: State, edit tx: Tx) {
    // A new table won't compile until it's listed here.
    State { panels, seats, candidates, marks, corrections, signoffs } = after

    // Stations are fixed so that a pass mark can't be lowered for someone who has missed it.
    panel_rule = panels.all_changes(before.panels, (_, old_panel, new_panel) => {
      match (old_panel, new_panel) {
        (none, some(now)) => now.chair == tx.user_id
        (some(was), some(now)) =>
          was.chair == tx.user_id and now.chair == was.chair and now.stations == was.stations
        (_, none) => false
      }
    })

    kept_panel_rule =
      tx.keeps_rule("only its chair changes a panel, and never its stations", panel_rule)
    proved require kept_panel_rule

    seat_rule = seats.all_changes(before.seats, ((panel_id, member_id), _, seat) => {
      before.is_chair(panel_id, tx.user_id)
        and seat is some(kept)
        and not (kept.is_active and member_id == tx.user_id)
    })

    kept_seat_rule = tx.keeps_rule("only the chair seats assessors, and can't be one", seat_rule)
    proved require kept_seat_rule

    candidate_rule = candidates.all_changes(before.candidates, ((panel_id, _), _, candidate) => {
      before.is_chair(panel_id, tx.user_id) and candidate is not none
    })

    kept_candidate_rule =
      tx.keeps_rule("only the chair enters candidates, and none is removed", candidate_rule)
    proved require kept_candidate_rule

    // The rule on decisions, below, says who may approve, and what the mark then has to be.
    changes_are_approved = marks.all_changes(before.marks, (key, was, _) => {
      if was is none { return true }
      lacks_approval = corrections.all_changes(before.corrections, ((panel_id, _), _, now) => {
        decided = now?.read(private_rows.read_as(panel_id)) else return true
        not (decided.status == :approved and decided.mark_key(panel_id) == key)
      })

      not lacks_approval
    })

    kept_approved =
      tx.keeps_rule("a mark changes only when its correction is approved", changes_are_approved)
    proved require kept_approved

    marks_are_valid = marks.all_changes(before.marks, (key, was, stored) => {
      if was is not none { return true }
      (panel_id, assessor, position, candidate) = key
      assessor == tx.user_id
        and before.is_assessor(panel_id, assessor)
        and candidates.has((panel_id, candidate))
        and stored?.read(private_rows.read_as(panel_id)) is some(mark)
        and mark.assessor == assessor
        and panels.get(panel_id) is some(panel)
        and panel.stations.get(position) is some(station)
        and mark.score <= station.max_mark
    })

    kept_valid =
      tx.keeps_rule("a seated assessor marks in their own name, within the scale", marks_are_valid)
    proved require kept_valid

    asks_are_valid = corrections.all_changes(before.corrections, ((panel_id, _), was, now) => {
      if was is not none { return true }
      reader = private_rows.read_as(panel_id)
      now?.read(reader) is some(asked)
        and asked.assessor == tx.user_id
        and before.is_assessor(panel_id, asked.assessor)
        and asked.status == :pending
        and asked.decided_at is none
        and marks.get(asked.mark_key(panel_id))?.read(reader)?.score == asked.old_score
        and panels.get(panel_id) is some(panel)
        and panel.stations.get(asked.station) is some(station)
        and not (asked.new_score is some(score) and score > station.max_mark)
    })

    kept_asks =
      tx.keeps_rule("a seated assessor asks about their own mark, within the scale", asks_are_valid)
    proved require kept_asks

    decisions_are_valid = corrections.all_changes(before.corrections, ((panel_id, _), was, now) => {
      reader = private_rows.read_as(panel_id)
      asked = (was else return true).read(reader) else return false
      decided = now?.read(reader) else return false
      mark = before.marks.get(asked.mark_key(panel_id))?.read(reader)
      new_mark = marks.get(asked.mark_key(panel_id))
      is_carried_out = match asked.new_score {
        some(score) => mark is some(given) and new_mark?.read(reader) == Mark { ..given, score }
        none => new_mark is none
      }

      before.is_chair(panel_id, tx.user_id)
        and asked.status == :pending
        and decided == Correction { ..asked, status: decided.status, decided_at: tx.now }
        and (decided.status == :declined or (decided.status == :approved and is_carried_out))
    })

    kept_decisions = tx.keeps_rule(
      "a correction is kept as it was asked, and the chair decides it once",
      decisions_are_valid,
    )
    proved require kept_decisions

    // A legacy sign-off would change the results that it signs.
    signoff_rule = signoffs.all_changes(before.signoffs, (panel_id, was, now) => {
      was is none
        and now?.is_legacy == false
        and before.is_chair(panel_id, tx.user_id)
        and not before.has_pending_correction(panel_id)
    })

    kept_signoff_rule =
      tx.keeps_rule("only the chair signs off, once, and with no correction pending", signoff_rule)
    proved require kept_signoff_rule

    // A request may go over a quota, so these have a message and get 409.
    tx.guard_rule(
      "a member chairs at most 200 panels",
      panels.count_by(it => it.chair, tx.user_id) <= 200,
      message: "You can chair at most 200 panels.",
    )

    tx.guard_rule(
      "a panel has at most 200 assessors",
      seats.all_changes(before.seats, ((panel_id, _), _, _) => seats.count_under(panel_id) <= 200),
      message: "A panel can have at most 200 assessors.",
    )

    tx.guard_rule(
      "a panel has at most 5,000 candidates",
      candidates.all_changes(before.candidates, ((panel_id, _), _, _) => {
        candidates.count_under(panel_id) <= 5_000
      }),
      message: "A panel can have at most 5,000 candidates.",
    )

    // This is for each assessor, so that a refusal says nothing about anyone else's marks.
    tx.guard_rule(
      "an assessor gives at most 2,000 marks on a panel",
      marks.all_changes(before.marks, ((panel_id, assessor, _, _), _, _) => {
        marks.count_under((panel_id, assessor)) <= 2_000
      }),
      message: "You can give at most 2,000 marks on one panel.",
    )

    tx.guard_rule(
      "an assessor asks for at most 100 corrections on a panel",
      corrections.all_changes(before.corrections, ((panel_id, _), _, _) => {
        corrections.count_by(it => it.assessor, (panel_id, tx.user_id)) <= 100
      }),
      message: "You can ask for at most 100 corrections on one panel.",
    )

    // No route tests this itself, so a repeat that changes nothing gets through. It comes last, so
    // that a write which was refused anyway is told why.
    is_settled = panels.all_changes(before.panels, (panel_id, _, _) => not signoffs.has(panel_id))
      and candidates.all_changes(before.candidates, (key, _, _) => not signoffs.has(key.0))
      and marks.all_changes(before.marks, (key, _, _) => not signoffs.has(key.0))
      and corrections.all_changes(before.corrections, (key, _, _) => not signoffs.has(key.0))
      and seats.all_changes(before.seats, (key, was, now) => {
        not signoffs.has(key.0) or (was is some(seat) and now == Seat { ..seat, is_active: false })
      })

    tx.guard_rule(
      "after sign-off, a panel changes only by an assessor's removal",
      is_settled,
      message: signed_off_message,
    )
  }
}
