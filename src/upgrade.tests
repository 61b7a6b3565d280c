// Starts the server on data that earlier builds really saved.
import server/scenarios { Reply, as_user, kill, move_clock, start }
import ./contest {
  Draft, Judge, TestHeat, new_judges, organizer, planned_heat, refusal, time_at, with_server,
}

with scenarios

const data_v1 = embed "../test/data_v1/"  // from before incidents had numbers
const data_v2 = embed "../test/data_v2/"  // from before heats had qualifiers
const data_v3 = embed "../test/data_v3/"  // from before a void ride kept anything
const data_v4 = embed "../test/data_v4/"  // from before a tiebreak kept its ties

// All of the heats in those folders, and where each comes in its folder's list. A heat is for Kai
// and Leo, at a penalty of 50%, and was stopped, unless its comment says otherwise.
table SavedHeat        | at: Int {
  // In both, Kai has 8 and 6, logged a second apart, and Leo has 5 and 4.
  v1_final             | 0  // Three flags are against Kai: upheld, dismissed and upheld.
  v1_unfinished        | 1  // At 25%, with flags against Kai, Leo, Kai (pending) and Kai.

  v2_final             | 0  // Kai has 8 and 6, and Leo has 5 and 4.
  v2_final_tied        | 1  // Mia has a 3, and Kai and Leo have no rides.
  v2_ended_tied        | 2  // It has no rides.

  // In both, Kai has a void 7 and then a 4, and Leo has a 5.
  v3_final             | 0
  v3_ended             | 1

  v4_final_tied        | 0  // Each has a 5, and there's no tiebreak.
  v4_tie_broken        | 1  // Each has a 5, and the tiebreak is Leo, Kai.
  v4_needless_tiebreak | 2  // Kai has a 6 and Leo a 5, and the tiebreak is Leo, Kai.
  v4_running_same_name | 3  // Işık has a 6 and IŞIK a 5. It was saved while it ran.
  v4_final_tie_broken  | 4  // It's like `v4_tie_broken`, but final.
  v4_planned_same_name | 5  // It's for Işık and IŞIK, and hasn't started.
}

fn with_old_data(old_data: [(Str, [u8])], scene: fn()) {
  paths = old_data.map(((name, _)) => "data/{name}")
  with_server(scene, files: List.filled_by(paths.size, at => (paths[at][..], old_data[at].1)))
}

// Its head judge gets a new token, since the old one wasn't kept.
fn saved_heat(saved: SavedHeat) -> TestHeat {
  (heats, at) = (organizer().get("/heats"), saved.at)
  id = heats.text_at("heats.{at}.head_judge")
  client = as_user("Hal").with_login(organizer().post("/judges/{id}/token", ""))
  TestHeat {
    path: "/heats/{heats.text_at("heats.{at}.id")}",
    panel: [],
    head: Judge { id, client },
  }
}

// A scene begins long after the old heats were saved.
fn TestHeat.set_clock_to_start(self) {
  move_clock(time_at(organizer().get(@path), "started_at") - Clock.now())
}

test "an old final heat keeps its result, and each flag that was upheld is an incident" {
  with_old_data(data_v1, () => {
    heat = saved_heat(:v1_final)
    expect heat.rulings() == "upheld 1, dismissed null, upheld 2"
    expect heat.penalties() == "Leo 0 0.00, Kai 2 6.00"
    expect heat.standings() == "1 Leo 9.00, 2 Kai 8.00"
    expect refusal(heat.send_ruling(heat.flag_path(3), "upheld", incident: "1")) == "409 heat_final"
  })
}

test "an old heat's incidents are numbered for each surfer, and its judging can be finished" {
  with_old_data(data_v1, () => {
    heat = saved_heat(:v1_unfinished)
    expect heat.rulings() == "upheld 1, upheld 1, pending null, upheld 2"
    expect heat.standings() == "1 Kai 11.00, 2 Leo 8.00"
    expect refusal(heat.send_ruling(heat.flag_path(3), "upheld")) == "409 incident_needed"

    // The numbers are given once, so they don't close up when a flag is dismissed.
    heat.rule(heat.flag_path(1), "dismissed")
    heat.rule(heat.flag_path(3), "upheld", incident: "2")
    kill()
    start([])
    expect heat.rulings() == "dismissed null, upheld 1, upheld 2, upheld 2"
    heat.finalize()
    expect heat.standings() == "1 Kai 12.50, 2 Leo 8.00"
  })
}

test "an old final heat shows what its surfers need, and a new heat can draw from it" {
  with_old_data(data_v2, () => {
    heat = saved_heat(:v2_final)
    shown = organizer().get(heat.path)
    expect shown.json_at("qualifiers") == "[]" and shown.json_at("tiebreak") == "null"
    expect shown.int_at("advancing") == 1
    expect heat.standings() == "1 Kai 14.00, 2 Leo 9.00"
    expect heat.needs() == "Kai 0.00 0.00, Leo 9.00 9.00"

    next = planned_heat(Draft(["Zed"], [heat.place(1)]))
    expect organizer().get(next.path).text_at("qualifiers.0.surfer") == "Kai"
    expect next.send_start().json_at("surfers") == `["Zed","Kai"]`
  })
}

test "old heats keep their shared places, and only one that isn't final can have them split" {
  with_old_data(data_v2, () => {
    final = saved_heat(:v2_final_tied)
    expect final.standings() == "1 Mia 3.00, 2 Kai 0.00, 2 Leo 0.00"
    expect refusal(final.send_tiebreak(["Kai", "Leo", "Mia"])) == "409 heat_final"
    expect refusal(new_judges().send_plan(Draft(["Zed"], [final.place(3)]))) == "409 tie_unresolved"

    ended = saved_heat(:v2_ended_tied)
    expect ended.standings() == "1 Kai 0.00, 1 Leo 0.00"
    ended.break_ties(["Leo", "Kai"])
    expect ended.standings() == "1 Leo 0.00, 2 Kai 0.00"
  })
}

fn expect_blank_void(shown: Reply) {
  expect shown.status() == 200 and shown.text_at("status") == "void"
  for field in ["marks", "score", "void_reason"] { expect shown.json_at(field) == "null" }
}

test "a ride that an old build voided still shows nothing, and counts for nothing" {
  with_old_data(data_v3, () => {
    heat = saved_heat(:v3_final)
    expect organizer().get(heat.path).text_at("status") == "final"
    expect_blank_void(organizer().get(heat.ride_path(1)))
    expect heat.standings() == "1 Leo 5.00, 2 Kai 4.00"
  })
}

test "voiding an old void ride adds nothing to it, and an old scored one keeps its marks" {
  with_old_data(data_v3, () => {
    heat = saved_heat(:v3_ended)
    (void, scored) = (heat.ride_path(1), heat.ride_path(2))
    marks = organizer().get(scored).json_at("marks")
    for ride in [void, scored] { heat.void(ride, "Wrong surfer") }

    kill()
    start([])
    expect_blank_void(organizer().get(void))
    shown = organizer().get(scored)
    expect shown.json_at("marks") == marks and shown.json_at("score") == "4.00"
    expect shown.text_at("void_reason") == "Wrong surfer"
    expect heat.standings() == "1 Leo 5.00, 2 Kai 0.00"
  })
}

test "an old tiebreak still shows, but has to be given again unless its heat is final" {
  with_old_data(data_v4, () => {
    stopped = saved_heat(:v4_tie_broken)
    expect stopped.standings() == "1 Leo 5.00, 2 Kai 5.00"
    expect refusal(stopped.send_finalize()) == "409 tiebreak_outdated"
    stopped.break_ties(["Leo", "Kai"])
    stopped.finalize()

    final = saved_heat(:v4_final_tie_broken)
    expect final.standings() == "1 Leo 5.00, 2 Kai 5.00"
    expect planned_heat(Draft(["Zed"], [final.place(1)])).qualifiers() == "Leo"
  })
}

test "an old tiebreak that splits nobody doesn't hold up its heat" {
  with_old_data(data_v4, () => {
    heat = saved_heat(:v4_needless_tiebreak)
    heat.finalize()
    expect heat.standings() == "1 Kai 6.00, 2 Leo 5.00"
  })
}

test "an old heat that was stopped can be resumed" {
  with_old_data(data_v4, () => {
    heat = saved_heat(:v4_needless_tiebreak)
    heat.set_clock_to_start()
    resumed = heat.send_resume()
    expect resumed.text_at("status") == "running" and resumed.is_time_near("ends_at", 20m)
    expect resumed.json_at("tiebreak") == "null"
    expect heat.standings() == "1 Kai 6.00, 2 Leo 5.00"
  })
}

test "an old heat that was made final with no winner stays as it is" {
  with_old_data(data_v4, () => {
    heat = saved_heat(:v4_final_tied)
    expect organizer().get(heat.path).text_at("status") == "final"
    expect heat.standings() == "1 Kai 5.00, 1 Leo 5.00"
    expect refusal(heat.send_finalize()) == "409 heat_final"
  })
}

test "an old heat that has one name twice can be finished, but not started" {
  with_old_data(data_v4, () => {
    running = saved_heat(:v4_running_same_name)
    running.set_clock_to_start()
    expect running.standings() == "1 Işık 6.00, 2 IŞIK 5.00"
    running.stop()
    running.finalize()

    planned = saved_heat(:v4_planned_same_name)
    expect planned.shown("surfers") == `["Işık","IŞIK"]`
    expect refusal(planned.send_start()) == "409 repeated_surfer"
  })
}
