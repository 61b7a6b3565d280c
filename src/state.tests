// These break each rule in `State.rules` on purpose. The routes never do, so nothing else would
// notice if a rule were weakened or removed.
import ./heat { Forgery, Period, Plan, Qualifier, Tie, forged, sample_plan, started_heat }
import ./ride { GivenMark, Judging, Ride, Scorecard, Seat, VoidRecord }
import ./standings { ties }

// The time of every change.
const now = Moment.epoch()

const panel: List<Text> = sample_plan.panel

fn tx_for(user_id: Str) -> Tx {
  saved_state.fake_tx(user_id, now, if user_id == "olga" { organizer_role } else { judge_role })
}

// ## The sample
// Kai and Leo are tied in each of their heats but the running one, since the others have no rides.

// Its rides are all Kai's. `sample_state` marks them, and the third is void. Its first flag is
// pending, and its second is upheld.
fn running_heat() -> Heat {
  var heat = started_heat(now - 1m)
  for _ in 0..4 { heat.add_ride("Kai", now - 1s, now, is_another_wave: true) }
  heat.void_ride(3)
  for surfer in ["Kai", "Leo"] { heat.add_flag("ann", surfer, "", now) }
  heat.uphold(2, 1)
  heat
}

// The clock has been set back since the stop.
fn stopped_heat() -> Heat {
  var heat = started_heat(now - 5m)
  heat.stop(now + 5m)
  heat
}

fn ended_heat() -> Heat { started_heat(now - 1h) }

// It has ended, and a tiebreak that was given for these ties puts Leo first.
fn heat_with_tiebreak(ruled_ties: [Tie]) -> Heat {
  var heat = ended_heat()
  heat.set_tiebreak(["Leo", "Kai"], ruled_ties, now)
  heat
}

fn made_final(take heat: Heat) -> Heat {
  heat.set_final()
  heat
}

// A heat for Zed and these places.
fn drawn_from(places: [(Str, Int)]) -> Heat {
  qualifiers = places.map(((heat, place)) => Qualifier { heat, place })
  Heat(Plan { ..sample_plan, surfers: ["Zed"], qualifiers })
}

fn sample_state(mark: Mark = 5) -> State {
  tie_broken = heat_with_tiebreak(ties(ended_heat()))
  var state = State {}
  state.heats.put("planned", Heat(sample_plan))
  state.heats.put("running", running_heat())
  state.heats.put("stopped", stopped_heat())
  state.heats.put("ended", ended_heat())
  state.heats.put("tie_broken", tie_broken)
  state.heats.put("outdated", heat_with_tiebreak(ruled_ties: []))
  state.heats.put("final_tied", made_final(ended_heat()))
  state.heats.put("final_won", made_final(tie_broken))
  state.heats.put("drawn", drawn_from([("final_won", 2)]))

  // The first ride is scored, nobody has marked the second, and the fourth awaits only Cy.
  for judge in panel { _ = state.give_mark(tx_for(judge), "running", 1, mark) }
  for judge in panel[..2] { _ = state.give_mark(tx_for(judge), "running", 4, 7) }
  state
}

fn State.heat(self, id: Str) -> Heat { @heats.get(id) else panic("the sample has it") }

// ## Breaking the rules

// Returns the name of the rule that `user_id` would break by making this edit.
fn broken_by(user_id: Str, make_edit: fn(edit State)) -> Text? {
  before = sample_state()
  var after = copy before, tx = tx_for(user_id)
  make_edit(edit after)
  saved_state.run_rules(before, after, edit tx)
  tx.broken_rule.map(rule => "{rule.text()}")
}

// The same, for an edit to one heat.
fn broken_by_editing(user_id: Str, id: Str, make_edit: fn(edit Heat)) -> Text? {
  broken_by(user_id, state => {
    var heat = state.heat(id)
    make_edit(edit heat)
    state.heats.put(id, heat)
  })
}

fn State.forge(edit self, tamper: fn(edit Forgery)) {
  @heats.put("running", forged(@heat("running"), tamper))
}

// The same, for an edit to the fields of heat "running".
fn broken_by_forging(user_id: Str, tamper: fn(edit Forgery)) -> Text? {
  broken_by(user_id, state => state.forge(tamper))
}

test "only an organizer changes the judges or a plan" {
  judge = Judge { name: "Dee", token_hash: "" }
  expect broken_by("olga", state => state.judges.put("dee", judge)) is none
  expect broken_by("hal", state => state.judges.put("dee", judge))
    == "only an organizer changes the judges"
  expect broken_by_editing("ann", "running", heat => heat.set_head_judge("ann"))
    == "only an organizer plans a heat"
}

test "not even an organizer changes a heat's format" {
  broken = [
    broken_by_forging("olga", heat => heat.plan.surfers = ["Kai", "Max"]),
    broken_by("olga", state => state.heats.put("drawn", drawn_from([("final_won", 1)]))),
    broken_by_forging("olga", heat => heat.plan.advancing = 2),
    broken_by_forging("olga", heat => heat.plan.minutes = 30),
    broken_by_forging("olga", heat => heat.plan.penalty_percent = 100),
    broken_by_forging("olga", heat => {
      heat.plan.panel.push("dee")
      heat.rides.clear()
    }),
  ]

  for rule in broken { expect rule == "a heat's format stays as it was planned" }
}

test "only an official stops a heat, logs a ride or makes it final" {
  user_id = each("hal", "olga", "ann")
  broken = [
    broken_by_editing(user_id, "running", heat => heat.stop(now)),
    broken_by_editing(user_id, "running", heat => heat.add_ride("Leo", now, now)),
    broken_by_editing(user_id, "tie_broken", heat => heat.set_final()),
  ]

  for rule in broken {
    expect rule == if user_id == "ann" { some("only an official runs a heat") } else { none }
  }
}

fn broken_by_timing(id: Str, start: Duration, end: Duration, user_id: Str = "olga") -> Text? {
  period = Period { started_at: now + start, ends_at: now + end }
  broken_by_editing(user_id, id, heat => heat = forged(heat, it => it.period = period))
}

test "a heat's clock can't be moved, and a heat that has started can't be removed" {
  expect broken_by_timing("planned", 0s, 20m) is none
  expect broken_by("olga", state => state.heats.remove("planned")) is none
  broken = [
    broken_by_timing("planned", 0s, 21m),
    broken_by_timing("planned", 1m, 20m),
    broken_by_timing("running", -1m, 20m),
    broken_by_timing("running", -1m, 18m),
    broken_by_timing("running", -2m, 0s),
    broken_by_timing("running", -1m, -1s + 1ms),
    broken_by_timing("ended", -1h, 0s),
    broken_by("olga", state => state.heats.remove("ended")),
  ]

  for rule in broken { expect rule == "a heat's clock is never moved" }
}

test "a heat can't be stopped twice, even if the clock has been set back" {
  expect broken_by_timing("stopped", -5m, 0s, each("olga", "hal"))
    == "a stop stands until the heat's head judge undoes it"
}

test "only the head judge resumes a heat, and it gets just its own minutes back" {
  expect broken_by_timing("stopped", -5m, 15m, "hal") is none
  expect broken_by_timing("stopped", -5m, 15m, "olga")
    == "a stop stands until the heat's head judge undoes it"
  (start, end) = each((-5m, 14m), (-5m, 16m), (0s, 20m))
  expect broken_by_timing("stopped", start, end, "hal") == "a heat's clock is never moved"
}

// Has `user_id` make the heat planned again, whatever it has.
fn broken_by_resetting(user_id: Str, id: Str) -> Text? {
  broken_by_editing(user_id, id, heat => heat = Heat(heat.plan))
}

test "only the head judge resets a heat, and never one that's final or has a ride" {
  for id in ["stopped", "ended", "outdated"] {
    expect broken_by_resetting("hal", id) is none
    expect broken_by_resetting("olga", id) == "a start stands until the heat's head judge undoes it"
  }

  expect broken_by_resetting("hal", "final_tied") == "a final heat never changes"
  expect broken_by_resetting("hal", "running") == "a ride is never dropped or rewritten"
}

test "a heat can't be resumed with a tiebreak" {
  broken = broken_by_editing("hal", "stopped", heat => {
    tied = ties(heat)
    heat.resume()
    heat.set_tiebreak(["Leo", "Kai"], tied, now + 1h)
  })

  expect broken == "an undo withdraws the heat's tiebreak"
}

test "only its judge changes a mark, and only while the ride is open" {
  expect broken_by("ann", state => state.marks.put(("running", 2, "ann"), 6)) is none
  expect broken_by("olga", state => state.marks.put(("running", 2, "ann"), 6))
    == "only its judge gives or changes a mark"
  expect broken_by("ann", state => state.marks.put(("running", 1, "ann"), 6))
    == "a mark changes only while its ride is open"
}

test "only the panel marks, and a mark can't be withdrawn" {
  expect broken_by("hal", state => state.marks.put(("running", 2, "hal"), 6))
    == "only the panel marks"
  expect broken_by("ann", state => state.marks.remove(("running", 4, "ann")))
    == "a mark is never withdrawn"
}

// Has `user_id` save a mark of 9 for a ride, and leave its judging like this.
fn broken_by_marking(user_id: Str, number: Int, judging: Judging) -> Text? {
  broken_by(user_id, state => {
    state.marks.put(("running", number, user_id), 9)
    state.forge(heat => heat.rides[number - 1].judging = judging)
  })
}

fn marked_by(judges: [Text]) -> Judging {
  :open(panel.map(judge => Seat { judge, has_marked: judges.has(judge) }))
}

test "a judge counts as having marked once their mark is saved, and from then on" {
  expect broken_by_marking("ann", 2, marked_by(["ann"])) is none
  unseated: Judging = :open([
    Seat { judge: "dee", has_marked: true },
    Seat { judge: "bo", has_marked: true },
    Seat { judge: "cy" },
  ])
  broken = [
    broken_by_marking("ann", 2, marked_by(["ann", "bo"])),
    broken_by_forging("ann", heat => heat.rides[1].judging = marked_by(["ann"])),
    broken_by_forging("hal", heat => heat.rides.push(heat.rides[3])),
    broken_by_forging("hal", heat => heat.rides[3].judging = marked_by(["ann"])),
    broken_by_forging("olga", heat => heat.rides[3].judging = unseated),
  ]

  for rule in broken { expect rule == "a ride records just who has marked it" }
}

fn card_of(judges: [Text], marks: [Mark]) -> Scorecard {
  List.filled_by(3, at => GivenMark { judge: judges[at], mark: marks[at] })
}

fn scored(judges: [Text], marks: [Mark]) -> Judging { :scored(card_of(judges, marks)) }

test "a ride is scored only by its last mark, and with the marks that were given" {
  expect broken_by_marking("cy", 4, scored(panel, [7, 7, 9])) is none
  broken = [
    broken_by_marking("cy", 4, scored(panel, [7, 8, 9])),
    broken_by_marking("cy", 4, scored(panel, [7, 7, 8])),
    broken_by_marking("cy", 4, scored(["ann", "dee", "cy"], [7, 7, 9])),
    broken_by_marking("ann", 4, scored(panel, [9, 7, 7])),
    broken_by_forging("cy", heat => heat.rides[3].judging = scored(panel, [7, 7, 9])),
    broken_by_forging("hal", heat => heat.rides.push(heat.rides[0])),
  ]

  for rule in broken {
    expect rule == "a ride is scored only with its judges' marks"
  }
}

test "nobody can drop a ride, or give it to another surfer or another wave" {
  (user_id, at) = (each("ann", "hal", "olga"), each(0..3))
  broken = [
    broken_by_forging(user_id, heat => heat.rides.truncate(at)),
    broken_by_forging(user_id, heat => heat.rides[at].surfer = "Leo"),
    broken_by_forging(user_id, heat => heat.rides[at].caught_at += 1s),
  ]

  for rule in broken { expect rule == "a ride is never dropped or rewritten" }
}

// Has the head judge add a void ride, which was caught this long after the time of the change.
fn broken_by_logging(offset: Duration) -> Text? {
  ride = Ride { surfer: "Leo", caught_at: now + offset, judging: :void(VoidRecord {}) }
  broken_by_forging("hal", heat => heat.rides.push(ride))
}

test "no ride is logged outside its heat, or left outside by a stop" {
  expect broken_by_logging(-1m) is none
  cut_off = broken_by_forging("hal", heat => {
    heat.rides.push(Ride { surfer: "Leo", caught_at: now, judging: :void(VoidRecord {}) })

    heat.period = Period { started_at: now - 1m, ends_at: now }
  })

  for rule in [broken_by_logging(-1m - 1ms), broken_by_logging(19m), cut_off] {
    expect rule == "a ride's wave is inside its heat"
  }
}

test "only the head judge voids a ride, whether it's open or scored" {
  (user_id, number) = (each("hal", "ann", "olga"), each(1, 2))
  broken = broken_by_editing(user_id, "running", heat => heat.void_ride(number))

  expect broken
    == if user_id == "hal" { none } else { some("only a heat's head judge voids a ride") }
}

test "a void ride can't be opened or scored again" {
  at = each(0, 1)
  expect broken_by_forging("hal", heat => heat.rides[2].judging = heat.rides[at].judging)
    == "a void ride never changes"
}

fn broken_by_voiding(number: Int, record: VoidRecord) -> Text? {
  broken_by_forging("hal", heat => heat.rides[number - 1].judging = :void(record))
}

test "a void ride's record can't be changed" {
  expect broken_by_voiding(3, VoidRecord {}) is none
  changed = each(VoidRecord { card: card_of(panel, [5, 5, 5]) }, VoidRecord { reason: "Late" })
  expect broken_by_voiding(3, changed) == "a void ride never changes"
}

test "a void can't drop or change a scored ride's marks, or show an open one's" {
  expect broken_by_voiding(1, VoidRecord { card: card_of(panel, [5, 5, 5]) }) is none
  made_up = VoidRecord { card: card_of(panel, [7, 7, 0]) }
  broken = [
    broken_by_voiding(1, VoidRecord {}),
    broken_by_voiding(1, made_up),
    broken_by_voiding(4, made_up),
    broken_by_forging("hal", heat => {
      heat.rides.push(Ride { ..heat.rides[0], judging: :void(made_up) })
    }),
  ]

  for rule in broken {
    expect rule == "a ride is voided with just the marks that it showed"
  }
}

test "a scored ride can only be voided" {
  expect broken_by_editing("hal", "running", heat => heat.void_ride(1)) is none
  rescored = sample_state(mark: 6).heat("running")
  expect broken_by("hal", state => state.heats.put("running", rescored))
    == "a scored ride can only be voided"
  expect broken_by_forging("hal", heat => heat.rides[0].judging = heat.rides[1].judging)
    == "a scored ride can only be voided"
}

test "nobody can drop a flag, or change what it says" {
  user_id = each("ann", "hal", "olga")
  broken = [
    broken_by_forging(user_id, heat => heat.flags.clear()),
    broken_by_forging(user_id, heat => heat.flags[0].surfer = "Leo"),
    broken_by_forging(user_id, heat => heat.flags[0].note = "It was nothing"),
    broken_by_forging(user_id, heat => heat.flags[0].raised_by = "bo"),
    broken_by_forging(user_id, heat => heat.flags[0].raised_at += 1s),
  ]

  for rule in broken { expect rule == "a flag is never dropped or rewritten" }
}

fn broken_by_flagging(user_id: Str, in_name_of: Str) -> Text? {
  broken_by_editing(user_id, "running", heat => heat.add_flag(in_name_of, "Leo", "", now))
}

test "only a heat's judges flag, and not in each other's names" {
  for judge in ["bo", "hal"] { expect broken_by_flagging(judge, judge) is none }
  (user_id, in_name_of) = each(("bo", "cy"), ("dee", "dee"), ("olga", "olga"))
  expect broken_by_flagging(user_id, in_name_of)
    == "only a heat's judges flag, each in their own name"
}

test "only the head judge rules, or changes a flag's incident" {
  (user_id, number) = (each("hal", "ann", "olga"), each(1, 2))
  broken = broken_by_editing(user_id, "running", heat => heat.uphold(number, 2))

  expect broken
    == if user_id == "hal" { none } else { some("only a heat's head judge rules on its flags") }
}

test "only the head judge breaks ties, and only once the heat has ended" {
  (user_id, id) = (each("hal", "ann", "olga"), each("running", "ended"))
  broken =
    broken_by_editing(user_id, id, heat => heat.set_tiebreak(["Leo", "Kai"], ties(heat), now + 1h))

  expect broken
    == if user_id == "hal" and id == "ended" {
      none
    } else {
      some("only a heat's head judge breaks its ties, once it has ended")
    }
}

test "a tiebreak can't be saved with a tie left out or made up, and only its head judge renews it" {
  tiebreak: List<Text> = ["Leo", "Kai"]
  made_up = Tie { surfer: "Kai", rival: "Max" }
  broken = [
    broken_by_editing("hal", "ended", heat => heat.set_tiebreak(tiebreak, [], now)),
    broken_by_editing(
      "hal",
      "ended",
      heat => heat.set_tiebreak(tiebreak, ties(heat) + [made_up], now),
    ),
  ]

  for rule in broken {
    expect rule == "a tiebreak is saved with just the ties that stood when it was given"
  }

  expect broken_by_editing("olga", "outdated", heat => heat.set_tiebreak(tiebreak, ties(heat), now))
    == "only a heat's head judge breaks its ties, once it has ended"
}

test "a heat can't be made final on a tiebreak that wasn't given for its tie" {
  expect broken_by_editing("hal", "outdated", heat => heat.set_final())
    == "a tiebreak decides a final place only in a tie that it was given for"
}

test "a heat can't be made final without a winner" {
  expect broken_by_editing("hal", "ended", heat => heat.set_final())
    == "a heat isn't made final until each place that advances is held alone"
}

test "a final heat can't even be removed" {
  expect broken_by("olga", state => state.heats.remove("final_tied"))
    == "a final heat never changes"
}

test "a heat can't be final while its clock runs" {
  broken = broken_by_editing("olga", "planned", heat => {
    heat.start(now)
    heat.set_final()
  })

  expect broken == "a heat isn't final before it has ended"
}

// Adds a heat that has started with this surfer as the winner of that one.
fn broken_by_advancing(surfer: Name, id: Str) -> Text? {
  var heat = drawn_from([(id, 1)])
  heat.start(now, [surfer])
  broken_by("olga", state => state.heats.put("new", heat))
}

test "a surfer can't advance by another's place, a shared one, or one that isn't final" {
  expect broken_by_advancing("Leo", "final_won") is none
  expect broken_by_advancing("Kai", each("final_won", "final_tied", "running", "missing"))
    == "a surfer advances only from a final heat, by a place that they hold alone"
}

test "the store itself lets only one heat take a place" {
  heats = sample_state().heats
  expect heats.has_conflict("new", drawn_from([("final_won", 2)]))
  expect not heats.has_conflict("new", drawn_from([("final_won", 1)]))
}
