// The head judge's tiebreak: who gives it, whom it splits, and when it has to be given again.
import server/scenarios { kill, start, wait }
import ./contest {
  Draft, TestHeat, new_judges, organizer, planned_heat, refusal, running_heat, time_at, with_server,
}

with scenarios

test "the head judge's latest tiebreak splits surfers who are tied" {
  with_server(() => {
    heat = running_heat(Draft(["Kai", "Leo", "Zoe"]))
    heat.score("Kai", ["8"])
    wait(20m)
    expect organizer().get(heat.path).json_at("tiebreak") == "null"
    expect heat.standings() == "1 Kai 8.00, 2 Leo 0.00, 2 Zoe 0.00"

    ordered = heat.send_tiebreak(["Zoe", "Leo", "Kai"])
    expect ordered.json_at("tiebreak") == `["Zoe","Leo","Kai"]`
    expect ordered.body == organizer().get(heat.path).body
    expect heat.standings() == "1 Kai 8.00, 2 Zoe 0.00, 3 Leo 0.00"
    heat.break_ties(["Leo", "Kai", "Zoe"])
    expect heat.standings() == "1 Kai 8.00, 2 Leo 0.00, 3 Zoe 0.00"
  })
}

test "only the head judge gives a tiebreak, after the end, and it names each surfer once" {
  with_server(() => {
    expect refusal(planned_heat().send_tiebreak(["Kai", "Leo"])) == "409 not_ended"
    heat = running_heat()
    expect refusal(heat.send_tiebreak([])) == "409 not_ended"
    heat.stop()
    for client in [organizer(), heat.panel[0].client] {
      expect refusal(heat.send_tiebreak(["Kai", "Leo"], by: client)) == "403 not_allowed"
    }

    bad_tiebreaks: List<List<Text>> = [
      [],
      ["Kai"],
      ["Kai", "Kai"],
      ["Kai", "leo"],
      ["Kai", "Leo", "Kai"],
      ["Kai", "Leo", "Zoe"],
    ]
    for tiebreak in bad_tiebreaks {
      expect refusal(heat.send_tiebreak(tiebreak)) == "400 bad_order"
    }

    expect organizer().get(heat.path).json_at("tiebreak") == "null"
  })
}

test "a surfer who has qualified can be flagged, and has to be in a tiebreak" {
  with_server(() => {
    b = planned_heat(Draft(["Pia", "Rui"]))
    b.run([("Rui", "5")])
    b.finalize()
    c = b.judges().plan(Draft(["Zed"], [b.place(2)]))
    c.run([("Pia", "6"), ("Pia", "4")])
    c.rule(c.flag("Pia"), "upheld")
    expect refusal(c.send_tiebreak(["Zed"])) == "400 bad_order"
    c.break_ties(["Zed", "Pia"])
    expect c.standings() == "1 Pia 8.00, 2 Zed 0.00"
  })
}

test "a heat can't be final until a tie for a place that's taken is broken" {
  with_server(() => {
    judges = new_judges()
    a = judges.plan(Draft(["Kai", "Leo", "Mia", "Noa"], advancing: 2))
    c = judges.plan(Draft([], [a.place(1), a.place(3)]))
    started_at = time_at(a.send_start(), "started_at")
    for (surfer, mark) in [("Kai", "8"), ("Leo", "5"), ("Mia", "5")] { a.score(surfer, [mark]) }
    tiebreak: List<Text> = ["Noa", "Mia", "Leo", "Kai"]
    expect refusal(a.send_tiebreak(tiebreak)) == "409 not_ended"
    expect refusal(a.send_finalize()) == "409 not_ended"
    a.stop()
    expect refusal(a.send_finalize()) == "409 tie_unresolved"
    expect a.shown("status") == `"ended"` and c.qualifiers() == "null, null"

    expect a.send_tiebreak(tiebreak, by: organizer()).status() == 403
    expect refusal(a.send_tiebreak(["Mia", "Leo"])) == "400 bad_order"
    a.break_ties(tiebreak)
    expect a.standings() == "1 Kai 8.00, 2 Mia 5.00, 3 Leo 5.00, 4 Noa 0.00"
    expect a.needs() == "Kai 0.00 0.00, Mia 3.01 0.00, Leo 3.01 0.01, Noa 8.00 5.00"

    expect a.send_ride("Leo", started_at, another_wave: true).int_at("number") == 4
    a.mark_all(a.ride_path(4), "1")
    expect a.standings() == "1 Kai 8.00, 2 Leo 6.00, 3 Mia 5.00, 4 Noa 0.00"
    a.finalize()
    expect c.qualifiers() == "Kai, Mia"
    expect refusal(a.send_tiebreak(tiebreak)) == "409 heat_final"
  })
}

// ## Ties that come after the tiebreak
// A tiebreak decides a final place only between surfers who were tied when it was given.

// Runs a scene with two heats, of which the second takes the first's top two places. In the first,
// Kai and Leo had 5.00 and Max 8.00 when the tiebreak was given, and Max's 3 has since been voided.
fn with_new_tie(scene: fn(TestHeat, TestHeat)) {
  with_server(() => {
    a = planned_heat(Draft(["Kai", "Leo", "Max"]))
    b = a.judges().plan(Draft([], [a.place(1), a.place(2)]))
    a.start()
    for surfer in ["Kai", "Leo", "Max"] { a.score(surfer, ["5"]) }
    extra = a.scored_ride("Max", "3")
    a.stop()
    a.break_ties(["Kai", "Leo", "Max"])
    expect a.standings() == "1 Max 8.00, 2 Kai 5.00, 3 Leo 5.00"
    a.void(extra)
    scene(a, b)
  })
}

test "a tiebreak shows in the standings for a new tie, but can't make the heat final" {
  with_new_tie((a, b) => {
    expect a.standings() == "1 Kai 5.00, 2 Leo 5.00, 3 Max 5.00"
    expect a.needs() == "Kai 0.00 0.00, Leo 0.01 0.01, Max 0.01 0.01"
    expect refusal(a.send_finalize()) == "409 tiebreak_outdated"
    kill()
    start([])
    expect refusal(a.send_finalize()) == "409 tiebreak_outdated"
    expect a.shown("status") == `"ended"` and b.qualifiers() == "null, null"
  })
}

test "giving the tiebreak again, changed or not, rules on the new tie" {
  tiebreak: List<Text> = each(["Max", "Kai", "Leo"], ["Kai", "Leo", "Max"])
  with_new_tie((a, b) => {
    a.break_ties(tiebreak)
    kill()
    start([])
    a.finalize()
    expect b.qualifiers() == tiebreak[..2].join(", ")
  })
}

test "a tiebreak stands once the new tie has gone, and an open ride is refused before it" {
  with_new_tie((a, b) => {
    caught_at = time_at(organizer().get(a.ride_path(4)), "caught_at")
    expect a.send_ride("Max", caught_at, another_wave: true).int_at("number") == 5
    expect refusal(a.send_finalize()) == "409 marks_outstanding"
    a.mark_all(a.ride_path(5), "3")
    a.finalize()
    expect b.qualifiers() == "Max, Kai"
  })
}

test "a tiebreak doesn't decide a tie that a later ruling made" {
  with_server(() => {
    heat = running_heat()
    heat.score("Kai", ["8", "6"])
    heat.score("Leo", ["8", "3"])
    flag = heat.flag("Kai")
    heat.stop()
    heat.break_ties(["Leo", "Kai"])
    heat.rule(flag, "upheld")
    expect heat.standings() == "1 Leo 11.00, 2 Kai 11.00"
    expect refusal(heat.send_finalize()) == "409 tiebreak_outdated"

    heat.rule(flag, "dismissed")
    heat.finalize()
    expect heat.standings() == "1 Kai 14.00, 2 Leo 11.00"
  })
}

test "a new tie outdates a tiebreak even if it's for a place that neither advances nor is taken" {
  with_server(() => {
    heat = planned_heat(Draft(["Kai", "Leo", "Mia"]))
    heat.start()
    for (surfer, mark) in [("Kai", "8"), ("Leo", "5"), ("Mia", "5")] { heat.score(surfer, [mark]) }
    extra = heat.scored_ride("Leo", "1")
    heat.stop()
    heat.break_ties(["Mia", "Leo", "Kai"])
    heat.void(extra)
    expect refusal(heat.send_finalize()) == "409 tiebreak_outdated"

    heat.break_ties(["Mia", "Leo", "Kai"])
    heat.finalize()
    expect heat.standings() == "1 Kai 8.00, 2 Mia 5.00, 3 Leo 5.00"
  })
}
