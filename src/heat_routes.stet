// Setting heats up.
import error
import json { Json }
import server/http { Request, Response, SignedIn, Staff }
import server/verbs { Verbs }
import ./heat { Heat, Plan }
import ./paging { Wanted }
import ./state { database }
import ./views { HeatView, heat_view }

pub fn add(edit router: http.Router<Text>) {
  router.write("POST /heats", add_heat)
  router.read("GET /heats", list_heats)
  router.read("GET /heats/:id", show_heat)
}

fn add_heat(caller: Staff<Text>, request: Request, plan: Plan) -> Response {
  database.write(request, caller, (state, tx) => {
    for judge in plan.panel { state.check_judge(judge) }
    state.check_judge(plan.head_judge)
    (id, heat) = (tx.new_id(), Heat(plan))
    state.heats.insert(id, heat)
    http.json_of(201, heat_view(id, heat))
  })
}

data HeatList is Json { heats: List<HeatView>, next: Text? }

fn list_heats(_: SignedIn<Text>, request: Request, wanted: Wanted) -> HeatList {
  database.read(request, state => {
    page = state.heats.all().page(wanted.from, wanted.limit, (id, heat) => heat_view(id, heat))
    HeatList { heats: page.items, next: page.next }
  })
}

fn show_heat(_: SignedIn<Text>, request: Request, id: Str) -> HeatView {
  database.read(request, state => heat_view(id, error.found(state.heats.get(id))))
}
