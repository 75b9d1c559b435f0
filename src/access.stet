// Who may do what. Handlers reach a panel through these functions, and don't test the caller
// themselves.
import error
import server/http { SignedIn }
import ./state { Panel, State }

pub type Role = chair | assessor

// Someone who sits on a panel now. Only this module can make one.
pub check Viewer {
  pub readonly member_id: Text,
  pub readonly role: Role,
  pub readonly panel_id: Text,
  pub readonly panel: Panel,
}

// Anyone else gets 404, as if the panel didn't exist.
pub fn viewer(state: State, caller: SignedIn<Text>, panel_id: Str) -> Viewer {
  claim succeeds
    == (state.panels.has(panel_id)
      and (state.is_chair(panel_id, caller.id) or state.is_assessor(panel_id, caller.id)))
  claim if succeeds {
    result.member_id == caller.id
      and result.panel_id == panel_id
      and (result.role == :chair) == state.is_chair(panel_id, caller.id)
  }

  panel = error.found(state.panels.get(panel_id))
  is_chair = panel.chair == caller.id
  if not is_chair and not state.is_assessor(panel_id, caller.id) { fail error.not_found() }
  Viewer { member_id: caller.id, role: if is_chair { :chair } else { :assessor }, panel_id, panel }
}

pub fn chair(state: State, caller: SignedIn<Text>, panel_id: Str) -> Viewer {
  claim succeeds == state.is_chair(panel_id, caller.id)

  found = viewer(state, caller, panel_id)
  if found.role != :chair {
    fail error.forbidden("only the chair may do this", code: "chair_only")
  }

  found
}
