// A tiebreak decides a final place only between surfers who were tied when it was given.
import server/scenarios { kill, start }
import ./contest {
  Draft, TestHeat, organizer, planned_heat, refusal, running_heat, time_at, with_server,
}

with scenarios

// Runs a scene with two heats, of which the second takes the first's top two places. In the first,
// Kai and Leo had 5.00 and Max 8.00 when the tiebreak was given, and Max's 3 has since been voided.
fn with_new_tie(scene: fn(TestHeat, TestHeat)) {
  with_server(() => {
    a = planned_heat(Draft(["Kai", "Leo", "Max"]))
    b = a.judges().plan(Draft([], [a.place(1), a.place(2)]))
    a.start()
    for surfer in ["Kai", "Leo", "Max"] { a.score(surfer, ["5"]) }
    extra = a.scored_ride("Max", "3")
    a.stop()
    a.break_ties(["Kai", "Leo", "Max"])
    expect a.standings() == "1 Max 8.00, 2 Kai 5.00, 3 Leo 5.00"
    a.void(extra)
    scene(a, b)
  })
}

test "a tiebreak shows in the standings for a new tie, but can't make the heat final" {
  with_new_tie((a, b) => {
    expect a.standings() == "1 Kai 5.00, 2 Leo 5.00, 3 Max 5.00"
    expect a.needs() == "Kai 0.00 0.00, Leo 0.01 0.01, Max 0.01 0.01"
    expect refusal(a.send_finalize()) == "409 tiebreak_outdated"
    kill()
    start([])
    expect refusal(a.send_finalize()) == "409 tiebreak_outdated"
    expect a.shown("status") == `"ended"` and b.qualifiers() == "null, null"
  })
}

test "giving the tiebreak again, changed or not, rules on the new tie" {
  tiebreak: List<Text> = each(["Max", "Kai", "Leo"], ["Kai", "Leo", "Max"])
  with_new_tie((a, b) => {
    a.break_ties(tiebreak)
    kill()
    start([])
    a.finalize()
    expect b.qualifiers() == tiebreak[..2].join(", ")
  })
}

test "a tiebreak stands once the new tie has gone, and an open ride is refused before it" {
  with_new_tie((a, b) => {
    caught_at = time_at(organizer().get(a.ride_path(4)), "caught_at")
    expect a.send_ride("Max", caught_at, another_wave: true).int_at("number") == 5
    expect refusal(a.send_finalize()) == "409 marks_outstanding"
    a.mark_all(a.ride_path(5), "3")
    a.finalize()
    expect b.qualifiers() == "Max, Kai"
  })
}

test "a tiebreak doesn't decide a tie that a later ruling made" {
  with_server(() => {
    heat = running_heat()
    heat.score("Kai", ["8", "6"])
    heat.score("Leo", ["8", "3"])
    flag = heat.flag("Kai")
    heat.stop()
    heat.break_ties(["Leo", "Kai"])
    heat.rule(flag, "upheld")
    expect heat.standings() == "1 Leo 11.00, 2 Kai 11.00"
    expect refusal(heat.send_finalize()) == "409 tiebreak_outdated"

    heat.rule(flag, "dismissed")
    heat.finalize()
    expect heat.standings() == "1 Kai 14.00, 2 Leo 11.00"
  })
}

test "a new tie outdates a tiebreak even if it's for a place that neither advances nor is taken" {
  with_server(() => {
    heat = planned_heat(Draft(["Kai", "Leo", "Mia"]))
    heat.start()
    for (surfer, mark) in [("Kai", "8"), ("Leo", "5"), ("Mia", "5")] { heat.score(surfer, [mark]) }
    extra = heat.scored_ride("Leo", "1")
    heat.stop()
    heat.break_ties(["Mia", "Leo", "Kai"])
    heat.void(extra)
    expect refusal(heat.send_finalize()) == "409 tiebreak_outdated"

    heat.break_ties(["Mia", "Leo", "Kai"])
    heat.finalize()
    expect heat.standings() == "1 Kai 8.00, 2 Mia 5.00, 3 Leo 5.00"
  })
}
