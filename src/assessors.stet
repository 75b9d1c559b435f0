// The routes by which a chair seats and removes assessors, and by which they find their panels.
import error
import json { Json }
import server/http { Request, Response, SignedIn }
import server/verbs { Verbs }
import ./access
import ./state { database, Seat }

pub fn add_routes(edit router: http.Router<Text>) {
  router.write("POST /panels/:panel/assessors", seat)
  router.read("GET /panels/:panel/assessors", list)
  router.write("DELETE /panels/:panel/assessors/:assessor", remove)
  router.read("GET /assignments", list_assignments)
}

data NewAssessor is Json { name: Text }
data AssessorView is Json { id: Text, name: Text, is_active: Bool }
data AssessorList is Json { assessors: List<AssessorView> }

fn seat(caller: SignedIn<Text>, request: Request, panel: Str, new: NewAssessor) -> Response {
  database.write(request, caller, (state, tx) => {
    access.writer(state, tx, panel).must_be(:chair)
    member = tx.members.by_name(new.name)
      else fail error.new(422, "nobody has that name, or it has an @", code: "unknown_member")
    if member.id == tx.user_id {
      fail error.conflict("the chair sees every mark, so can't be an assessor", code: "is_chair")
    }

    state.seats.put((panel, member.id), Seat { name: member.name, is_active: true })
    http.json_of(200, AssessorView { id: member.id, name: member.name, is_active: true })
  })
}

fn list(caller: SignedIn<Text>, request: Request, panel: Str) -> AssessorList {
  database.read(request, state => {
    access.viewer(state, caller, panel).must_be(:chair)
    assessors = state.seats.all().under(panel).to_list().map((((_, id), row)) => {
      AssessorView { id, name: row.name, is_active: row.is_active }
    })

    AssessorList { assessors }
  })
}

fn remove(caller: SignedIn<Text>, request: Request, panel: Str, assessor: Str) -> Response {
  database.write(request, caller, (state, tx) => {
    access.writer(state, tx, panel).must_be(:chair)
    if not state.seats.update((panel, assessor), row => { row.is_active = false }) {
      fail error.not_found()
    }

    http.empty(204)
  })
}

data Wanted is http.Query { from: Text = "" }
data Assignment is Json { id: Text, name: Text }
data Assignments { panels: List<Assignment>, next: Text? }
Assignments is Json { writes_null = true }

// This is in pages, since any chair can add to it.
fn list_assignments(caller: SignedIn<Text>, request: Request, wanted: Wanted) -> Assignments {
  database.read(request, state => {
    seats = state.seats.all_with_key(it => it.active_member, caller.id)
    page = seats.page(wanted.from, 100, ((id, _), _) => {
      Assignment { id, name: state.panels.get(id)?.name else panic("a panel is never removed") }
    })

    Assignments { panels: page.items, next: page.next }
  })
}
