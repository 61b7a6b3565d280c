// Planning heats, and running them.
import error
import json { Json }
import server/http { Request, Response, SignedIn, Staff }
import server/verbs { Verbs }
import ./access { change_heat, heat_to_change }
import ./draw
import ./finalizing { finalize }
import ./heat { Heat, Plan }
import ./paging { Wanted }
import ./standings { ties }
import ./state { database }
import ./views { HeatView, StandingsView, heat_view, standings_view }

pub fn add(edit router: http.Router<Text>) {
  router.write("POST /heats", add_heat)
  router.read("GET /heats", list_heats)
  router.read("GET /heats/:id", show_heat)
  router.read("GET /heats/:id/standings", show_standings)
  router.write("DELETE /heats/:id", remove_heat)
  router.write("POST /heats/:id/substitutions", substitute)
  router.write("PUT /heats/:id/head-judge", set_head_judge)
  router.write("POST /heats/:id/start", start_heat)
  router.write("POST /heats/:id/stop", stop_heat)
  router.write("POST /heats/:id/resume", resume_heat)
  router.write("POST /heats/:id/reset", reset_heat)
  router.write("PUT /heats/:id/tiebreak", set_tiebreak)
  router.write("POST /heats/:id/finalize", finalize_heat)
}

fn add_heat(caller: Staff<Text>, request: Request, plan: Plan) -> Response {
  plan.check_size()
  database.write(request, caller, (state, tx) => {
    for judge in plan.panel { state.check_judge(judge) }
    state.check_judge(plan.head_judge)
    (id, heat) = (tx.new_id(), Heat(plan))
    draw.check_qualifiers(state.heats, plan.qualifiers)
    plan.check_advancing()
    state.heats.insert(id, heat)
    http.json_of(201, heat_view(state.heats, id, heat, tx.now))
  })
}

data HeatList is Json { heats: List<HeatView>, next: Text? }

fn list_heats(_: SignedIn<Text>, request: Request, wanted: Wanted) -> HeatList {
  now = Clock.now()
  database.read(request, state => {
    page = state.heats.all()
      .page(wanted.from, wanted.limit, (id, heat) => heat_view(state.heats, id, heat, now))
    HeatList { heats: page.items, next: page.next }
  })
}

fn show_heat(_: SignedIn<Text>, request: Request, id: Str) -> HeatView {
  now = Clock.now()
  database.read(request, state => heat_view(state.heats, id, error.found(state.heats.get(id)), now))
}

fn show_standings(_: SignedIn<Text>, request: Request, id: Str) -> StandingsView {
  now = Clock.now()
  database.read(request, state => standings_view(error.found(state.heats.get(id)), now))
}

// For a plan that has a mistake in it.
fn remove_heat(caller: Staff<Text>, request: Request, id: Str) -> Response {
  database.write(request, caller, (state, _) => {
    heat = error.found(state.heats.get(id))
    heat.check_not_started()
    draw.check_unused(state.heats, id, heat)
    state.heats.remove(id)
    http.empty(204)
  })
}

data Substitution is Json { leaving: Text, joining: Text }

fn substitute(caller: Staff<Text>, request: Request, id: Str, new: Substitution) -> Response {
  database.write(request, caller, (state, tx) => {
    state.check_judge(new.joining)
    heat =
      change_heat(edit state, tx, id, :change_judges, it => it.substitute(new.leaving, new.joining))
    http.json_of(200, heat_view(state.heats, id, heat, tx.now))
  })
}

data NewHeadJudge is Json { judge: Text }

fn set_head_judge(caller: Staff<Text>, request: Request, id: Str, new: NewHeadJudge) -> Response {
  database.write(request, caller, (state, tx) => {
    state.check_judge(new.judge)
    heat = change_heat(edit state, tx, id, :change_judges, it => it.set_head_judge(new.judge))
    http.json_of(200, heat_view(state.heats, id, heat, tx.now))
  })
}

fn start_heat(caller: SignedIn<Text>, request: Request, id: Str) -> Response {
  database.write(request, caller, (state, tx) => {
    qualifiers = draw.qualifier_names(state.heats, error.found(state.heats.get(id)))
    heat = change_heat(edit state, tx, id, :run, it => it.start(tx.now, qualifiers))
    http.json_of(200, heat_view(state.heats, id, heat, tx.now))
  })
}

fn stop_heat(caller: SignedIn<Text>, request: Request, id: Str) -> Response {
  database.write(request, caller, (state, tx) => {
    heat = change_heat(edit state, tx, id, :run, it => it.stop(tx.now))
    http.json_of(200, heat_view(state.heats, id, heat, tx.now))
  })
}

fn resume_heat(caller: SignedIn<Text>, request: Request, id: Str) -> Response {
  database.write(request, caller, (state, tx) => {
    heat = change_heat(edit state, tx, id, :undo, it => it.resume())
    http.json_of(200, heat_view(state.heats, id, heat, tx.now))
  })
}

fn reset_heat(caller: SignedIn<Text>, request: Request, id: Str) -> Response {
  database.write(request, caller, (state, tx) => {
    heat = change_heat(edit state, tx, id, :undo, it => it.reset())
    http.json_of(200, heat_view(state.heats, id, heat, tx.now))
  })
}

data NewTiebreak is Json { order: List<Text> }

fn set_tiebreak(caller: SignedIn<Text>, request: Request, id: Str, new: NewTiebreak) -> Response {
  database.write(request, caller, (state, tx) => {
    heat =
      change_heat(edit state, tx, id, :rule, it => it.set_tiebreak(new.order, ties(it), tx.now))
    http.json_of(200, heat_view(state.heats, id, heat, tx.now))
  })
}

fn finalize_heat(caller: SignedIn<Text>, request: Request, id: Str) -> Response {
  database.write(request, caller, (state, tx) => {
    var heat = heat_to_change(state, tx, id, :run)
    finalize(edit heat, id, state.heats, tx.now)
    state.heats.put(id, heat)
    http.json_of(200, standings_view(heat, tx.now))
  })
}
