// Who may do what. Handlers reach a panel through these functions, and don't test the caller
// themselves.
import error
import server/http { SignedIn }
import server/private_rows { Private, Reader }
import server/saved_state { Tx }
import ./state { Correction, Mark, Panel, State }

pub type Role = chair | assessor

// Someone who sits on a panel now. Only this module can make one.
pub check Viewer { member_id: Text, role: Role, reader: Reader, pub readonly panel: Panel }

pub fn viewer(state: State, caller: SignedIn<Text>, panel_id: Str) -> Viewer {
  claim succeeds == sits_on(state, caller.id, panel_id)
  claim if succeeds { result.is_true_of(state, caller.id, panel_id) }

  admit(state, caller.id, panel_id)
}

// Use this inside a change, so that a proof of the rules knows whom the change is for.
pub fn writer(state: State, tx: Tx, panel_id: Str) -> Viewer {
  claim succeeds == sits_on(state, tx.user_id, panel_id)
  claim if succeeds { result.is_true_of(state, tx.user_id, panel_id) }

  admit(state, tx.user_id, panel_id)
}

// Anyone who doesn't sit on the panel gets 404, as if it didn't exist.
fn admit(state: State, member_id: Str, panel_id: Str) -> Viewer {
  panel = error.found(state.panels.get(panel_id))
  is_chair = panel.chair == member_id
  if not is_chair and not state.is_assessor(panel_id, member_id) { fail error.not_found() }
  role: Role = if is_chair { :chair } else { :assessor }
  Viewer { member_id, role, reader: private_rows.read_as(panel_id), panel }
}

pub spec fn sits_on(state: State, member_id: Str, panel_id: Str) -> Bool {
  state.panels.row(panel_id) is not none
    and (state.is_chair(panel_id, member_id) or state.is_assessor(panel_id, member_id))
}

pub spec fn Viewer.is_true_of(self, state: State, member_id: Str, panel_id: Str) -> Bool {
  @member_id == member_id
    and @reader.owner == panel_id
    and state.panels.row(panel_id) == @panel
    and match @role {
      :chair => state.is_chair(panel_id, member_id)
      :assessor =>
        state.is_assessor(panel_id, member_id) and not state.is_chair(panel_id, member_id)
    }
}

pub spec fn Viewer.is_chair_of(self, panel_id: Str) -> Bool {
  @role == :chair and @reader.owner == panel_id
}

pub fn Viewer.must_be(self, role: Role) {
  claim succeeds == (@role == role)

  if @role == role { return }
  match role {
    :chair => fail error.forbidden("only the chair may do this", code: "chair_only")
    :assessor => fail error.forbidden("only an assessor has marks", code: "assessor_only")
  }
}

// Returns none if the viewer may not see this mark.
pub fn Viewer.read_mark(self, stored: Private<Mark>) -> Mark? {
  claim if result is some(seen) {
    stored.owner == @reader.owner and (@role == :chair or seen.assessor == @member_id)
  }

  // Whoever may see a mark is given it, as it was saved.
  claim if stored.read(@reader) is some(saved)
      and (@role == :chair or saved.assessor == @member_id) {
    result == saved
  }

  mark = try stored.read(@reader)
  if @role == :chair or mark.assessor == @member_id { mark } else { none }
}

// Returns none if the viewer may not see this correction.
pub fn Viewer.read_correction(self, stored: Private<Correction>) -> Correction? {
  claim if result is some(seen) {
    stored.owner == @reader.owner and (@role == :chair or seen.assessor == @member_id)
  }

  claim if stored.read(@reader) is some(saved)
      and (@role == :chair or saved.assessor == @member_id) {
    result == saved
  }

  correction = try stored.read(@reader)
  if @role == :chair or correction.assessor == @member_id { correction } else { none }
}
