// Helpers for the tests that run the real server on a simulated network, disk and clock.
//
// Each request about a heat has two. The one whose name begins with `send_` returns the reply,
// whatever it is, and the other expects it to succeed. Unless `by` says otherwise, the organizer
// sends whatever an organizer may, and the head judge sends what only a head judge may.
import json { Json }
import time
import server/scenarios { Reply, TestClient, as_user }
import ./main

pub fn with_server(scene: fn(), files: [(Str, [u8])] = []) {
  scenarios.run(
    main.main,
    settings: ["ORGANIZER_TOKENS=olga:[REDACTED]"],
    files: files,
    scene,
  )
}

pub fn organizer() -> TestClient {
  as_user("olga").with_header("authorization", "Bearer [REDACTED]")
}

// ## Judges

pub data Judge { id: Text, client: TestClient }

pub fn new_judge(name: Str) -> Judge {
  added = organizer().post("/judges", json.object().put("name", name).finish())
  expect added.status() == 201
  Judge { id: added.text_at("id"), client: as_user(name).with_login(added) }
}

pub data Judges { panel: List<Judge>, head: Judge }

pub fn new_judges(panel_size: Int = 3) -> Judges {
  panel = List.filled_by(panel_size, seat => new_judge("Judge {seat}"))
  Judges { panel, head: new_judge("Head") }
}

// ## Planning heats

// These aren't in alphabetical order, so that a test can tell that from the heat's.
pub const eight_surfers: List<Text> = ["Kai", "Leo", "Zoe", "Ana", "Tom", "Bea", "Ned", "Ivy"]

// A place in a heat, as a later plan names it.
pub data Place is Json { heat: Text, place: Int }

// A plan without its judges. Its types are plain, so that a test can send one that's refused. A
// field that's none isn't sent.
pub type Draft {
  surfers: List<Text>,
  qualifiers: List<Place>?,
  advancing: Int?,
  name: Text,
  minutes: Int,
  penalty_percent: Int,
}

pub fn Draft.new(
  surfers: [Text] = ["Kai", "Leo"],
  qualifiers: List<Place>? = [],
  advancing: Int? = 1,
  name: Str = "Final",
  minutes: Int = 20,
  penalty_percent: Int = 50,
) -> Draft {
  Draft { surfers, qualifiers, advancing, name, minutes, penalty_percent }
}

pub fn Judges.send_plan(self, draft: Draft = Draft(), by: TestClient = organizer()) -> Reply {
  var body = json.object()
    .put("name", draft.name)
    .put("surfers", draft.surfers)
    .put("panel", @panel.map(judge => judge.id))
    .put("head_judge", @head.id)
    .put("minutes", draft.minutes)
    .put("penalty_percent", draft.penalty_percent)
  if draft.qualifiers is some(qualifiers) { body = body.put("qualifiers", qualifiers) }
  if draft.advancing is some(advancing) { body = body.put("advancing", advancing) }
  by.post("/heats", body.finish())
}

pub fn Judges.plan(self, draft: Draft = Draft()) -> TestHeat {
  added = @send_plan(draft)
  expect added.status() == 201
  TestHeat { path: "/heats/{added.text_at("id")}", panel: @panel, head: @head }
}

pub data TestHeat { path: Text, panel: List<Judge>, head: Judge }

pub fn TestHeat.judges(self) -> Judges { Judges { panel: @panel, head: @head } }

// A heat with judges of its own.
pub fn planned_heat(draft: Draft = Draft(), panel_size: Int = 3) -> TestHeat {
  new_judges(panel_size).plan(draft)
}

pub fn running_heat(draft: Draft = Draft(), panel_size: Int = 3) -> TestHeat {
  heat = planned_heat(draft, panel_size)
  heat.start()
  heat
}

// A heat that Kai has won. It's ready to be made final.
pub fn Judges.won_heat(self) -> TestHeat {
  heat = @plan()
  heat.run([("Kai", "5")])
  heat
}

pub fn TestHeat.place(self, place: Int) -> Place {
  Place { heat: @path.trim_prefix("/heats/"), place }
}

pub fn TestHeat.send_remove(self, by: TestClient = organizer()) -> Reply { by.delete(@path) }
pub fn TestHeat.remove(self) { expect @send_remove().status() == 204 }

// ## The clock

pub fn TestHeat.send_start(self, by: TestClient = organizer()) -> Reply {
  by.post("{@path}/start", "")
}

pub fn TestHeat.start(self, by: TestClient = organizer()) { expect @send_start(by).status() == 200 }

pub fn TestHeat.send_stop(self, by: TestClient = organizer()) -> Reply {
  by.post("{@path}/stop", "")
}

pub fn TestHeat.stop(self, by: TestClient = organizer()) { expect @send_stop(by).status() == 200 }

pub fn TestHeat.send_resume(self, by: TestClient? = none) -> Reply {
  (by else @head.client).post("{@path}/resume", "")
}

pub fn TestHeat.resume(self) { expect @send_resume().status() == 200 }

pub fn TestHeat.send_reset(self, by: TestClient? = none) -> Reply {
  (by else @head.client).post("{@path}/reset", "")
}

pub fn TestHeat.reset(self) { expect @send_reset().status() == 200 }

// ## The result

pub fn TestHeat.send_tiebreak(self, tiebreak: [Text], by: TestClient? = none) -> Reply {
  (by else @head.client).put("{@path}/tiebreak", json.object().put("order", tiebreak).finish())
}

pub fn TestHeat.break_ties(self, tiebreak: [Text]) {
  expect @send_tiebreak(tiebreak).status() == 200
}

pub fn TestHeat.send_finalize(self, by: TestClient = organizer()) -> Reply {
  by.post("{@path}/finalize", "")
}

pub fn TestHeat.finalize(self, by: TestClient = organizer()) {
  expect @send_finalize(by).status() == 200
}

// ## Rides

// A field that's none isn't sent.
pub fn TestHeat.send_ride(
  self,
  surfer: Str,
  caught_at: Moment? = none,
  another_wave: Bool? = none,
  by: TestClient = organizer(),
) -> Reply {
  var body = json.object().put("surfer", surfer)
  if caught_at is some(moment) { body = body.put("caught_at", moment) }
  if another_wave is some(is_another) { body = body.put("another_wave", is_another) }
  by.post("{@path}/rides", body.finish())
}

// Logs a ride, however soon after the surfer's last, and returns its path.
pub fn TestHeat.ride(self, surfer: Str) -> Text {
  added = @send_ride(surfer, another_wave: true)
  expect added.status() == 201
  @ride_path(added.int_at("number"))
}

pub fn TestHeat.ride_path(self, number: Int) -> Text { "{@path}/rides/{number}" }

// With no reason, this sends no body.
pub fn TestHeat.send_void(self, ride: Str, reason: Text? = none, by: TestClient? = none) -> Reply {
  body = reason.map(text => json.object().put("reason", text).finish()) else ""
  (by else @head.client).post("{ride}/void", body)
}

pub fn TestHeat.void(self, ride: Str, reason: Text? = none) {
  expect @send_void(ride, reason).status() == 200
}

// ## Marks

// `mark` is JSON.
pub fn Judge.send_mark(self, ride: Str, mark: Str) -> Reply {
  @client.put("{ride}/mark", "\{\"mark\":{mark}}")
}

pub fn Judge.mark(self, ride: Str, mark: Str) { expect @send_mark(ride, mark).status() == 200 }

pub fn TestHeat.mark_all(self, ride: Str, mark: Str) {
  for judge in @panel { judge.mark(ride, mark) }
}

// Logs a ride, to which the whole panel gives the same mark, and returns its path.
pub fn TestHeat.scored_ride(self, surfer: Str, mark: Str) -> Text {
  ride = @ride(surfer)
  @mark_all(ride, mark)
  ride
}

// Gives the surfer a scored ride for each mark.
pub fn TestHeat.score(self, surfer: Str, marks: [Str]) {
  for mark in marks { _ = @scored_ride(surfer, mark) }
}

// Starts the heat, scores each surfer's wave with its mark, and stops it.
pub fn TestHeat.run(self, waves: [(Str, Str)]) {
  @start()
  for (surfer, mark) in waves { @score(surfer, [mark]) }
  @stop()
}

// ## Flags

// The first of the panel sends this, unless `by` says otherwise.
pub fn TestHeat.send_flag(self, surfer: Str, note: Text? = none, by: TestClient? = none) -> Reply {
  var body = json.object().put("surfer", surfer)
  if note is some(text) { body = body.put("note", text) }
  (by else @panel[0].client).post("{@path}/flags", body.finish())
}

// Returns the flag's path.
pub fn TestHeat.flag(self, surfer: Str) -> Text {
  added = @send_flag(surfer)
  expect added.status() == 201
  @flag_path(added.int_at("number"))
}

pub fn TestHeat.flag_path(self, number: Int) -> Text { "{@path}/flags/{number}" }

// `incident` is JSON, and isn't sent if it's none.
pub fn TestHeat.send_ruling(
  self,
  flag: Str,
  ruling: Str,
  incident: Text? = none,
  by: TestClient? = none,
) -> Reply {
  rest = incident.map(number => ",\"incident\":{number}") else ""
  (by else @head.client).put("{flag}/ruling", "\{\"ruling\":\"{ruling}\"{rest}}")
}

pub fn TestHeat.rule(self, flag: Str, ruling: Str, incident: Text? = none) {
  expect @send_ruling(flag, ruling, incident).status() == 200
}

// ## Absent judges

pub fn TestHeat.send_substitution(self, leaving: Judge, joining: Judge) -> Reply {
  body = json.object().put("leaving", leaving.id).put("joining", joining.id).finish()
  organizer().post("{@path}/substitutions", body)
}

pub fn TestHeat.substitute(self, leaving: Judge, joining: Judge) {
  expect @send_substitution(leaving, joining).status() == 200
}

pub fn TestHeat.send_head_judge(self, judge: Judge) -> Reply {
  organizer().put("{@path}/head-judge", json.object().put("judge", judge.id).finish())
}

pub fn TestHeat.set_head_judge(self, judge: Judge) {
  expect @send_head_judge(judge).status() == 200
}

// ## Reading what the server shows

pub fn time_at(reply: Reply, field: Str) -> Moment {
  time.parse(reply.text_at(field)) else panic("that's a time")
}

// Such as "409 not_started".
pub fn refusal(reply: Reply) -> Text { "{reply.status()} {reply.text_at("error")}" }

pub fn TestHeat.shown(self, field: Str) -> Text { organizer().get(@path).json_at(field) }

// Describes each item of a list in the reply, given the item's path, such as "standings.0".
fn describe_each(shown: Reply, list: Str, describe: fn(Str) -> Text) -> Text {
  List.filled_by(shown.int_at("{list}.size"), at => describe("{list}.{at}")).join(", ")
}

// Such as "Leo, null".
pub fn TestHeat.qualifiers(self) -> Text {
  shown = organizer().get(@path)
  describe_each(shown, "qualifiers", row => shown.json_at("{row}.surfer").replace("\"", ""))
}

// Such as "upheld 1, pending null", which is each flag's ruling and incident.
pub fn TestHeat.rulings(self) -> Text {
  shown = @head.client.get("{@path}/flags")
  describe_each(
    shown,
    "flags",
    row => "{shown.text_at("{row}.ruling")} {shown.json_at("{row}.incident")}",
  )
}

// Each row of the standings, as the fields that are named. All but the surfer are left as JSON.
fn TestHeat.columns(self, fields: [Str]) -> Text {
  shown = @head.client.get("{@path}/standings")
  describe_each(shown, "standings", row => {
    cells = fields.map(field => {
      if field == "surfer" { shown.text_at("{row}.surfer") } else { shown.json_at("{row}.{field}") }
    })

    cells.join(" ")
  })
}

// Such as "1 Leo 9.00, 2 Kai 8.50".
pub fn TestHeat.standings(self) -> Text { @columns(["place", "surfer", "total"]) }

// Such as "Leo 0 0.00, Kai 2 6.00".
pub fn TestHeat.penalties(self) -> Text { @columns(["surfer", "incidents", "penalty"]) }

// Such as "Kai 0.00 0.00, Leo null 7.01".
pub fn TestHeat.needs(self) -> Text { @columns(["surfer", "needs_to_lead", "needs_to_advance"]) }
