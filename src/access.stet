// Who may do what. Handlers reach a panel through these functions, and don't test the caller
// themselves.
import error
import server/http { SignedIn }
import server/private_rows { Private, Reader }
import ./state { Mark, Panel, State }

pub type Role = chair | assessor

// Someone who sits on a panel now. Only this module can make one.
pub check Viewer {
  pub readonly member_id: Text,
  pub readonly role: Role,
  pub readonly panel_id: Text,
  pub readonly panel: Panel,
  reader: Reader,
}

// Anyone else gets 404, as if the panel didn't exist.
pub fn viewer(state: State, caller: SignedIn<Text>, panel_id: Str) -> Viewer {
  claim succeeds
    == (state.panels.has(panel_id)
      and (state.is_chair(panel_id, caller.id) or state.is_assessor(panel_id, caller.id)))
  claim if succeeds {
    result.member_id == caller.id
      and result.panel_id == panel_id
      and result.reader.owner == panel_id
      and (result.role == :chair) == state.is_chair(panel_id, caller.id)
  }

  panel = error.found(state.panels.get(panel_id))
  is_chair = panel.chair == caller.id
  if not is_chair and not state.is_assessor(panel_id, caller.id) { fail error.not_found() }
  role: Role = if is_chair { :chair } else { :assessor }
  Viewer { member_id: caller.id, role, panel_id, panel, reader: private_rows.read_as(panel_id) }
}

pub fn chair(state: State, caller: SignedIn<Text>, panel_id: Str) -> Viewer {
  claim succeeds == state.is_chair(panel_id, caller.id)

  found = viewer(state, caller, panel_id)
  if found.role != :chair {
    fail error.forbidden("only the chair may do this", code: "chair_only")
  }

  found
}

pub fn assessor(state: State, caller: SignedIn<Text>, panel_id: Str) -> Viewer {
  claim if succeeds { state.is_assessor(panel_id, caller.id) }

  found = viewer(state, caller, panel_id)
  if found.role != :assessor {
    fail error.forbidden("only an assessor has marks", code: "assessor_only")
  }

  found
}

// Returns none if the viewer may not see this mark.
pub fn Viewer.read_mark(self, stored: Private<Mark>) -> Mark? {
  claim if result is some(seen) {
    stored.owner == @reader.owner and (@role == :chair or seen.assessor == @member_id)
  }

  mark = try stored.read(@reader)
  if @role == :chair or mark.assessor == @member_id { mark } else { none }
}
