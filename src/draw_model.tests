// Runs generated steps on the server and on a plain model of a draw, and compares them after each
// one. model.tests does the same for the judging of one heat.
import json
import server/scenarios { Reply, kill, start }
import ./contest { Draft, TestHeat, organizer, planned_heat, with_server }
import ./names { Name }

type Pick = Int where 0 <= it <= 3  // wraps around the heats so far
type Place = Int where 1 <= it <= 3
type Picks = List<(Pick, Place)> where 1 <= it.size <= 2
type WholePoints = Int where 1 <= it <= 4
type Named = Int where 0 <= it <= 2

const entrants: List<Name> = ["Zed", "Uma", "kai"]

// `run_and_finalize` starts a heat, scores one wave for each surfer, stops it and tries to finalize
// it. A `false_start` tries to start it, and then to reset it.
type Step =
  | plan(Named, Picks)
  | remove(Pick)
  | false_start(Pick)
  | run_and_finalize(Pick, [WholePoints; 3])
  | break_ties(Pick)
  | crash

type Steps = List<Step> where it.size <= 16

data ModelHeat {
  real: TestHeat,
  surfers: List<Text>,
  size: Int,
  takes: List<(Int, Int)> = [],  // an earlier heat's position in the draw, and a place
  merits: List<Int> = [],        // one for each surfer once it has started, and the higher is ahead
  is_final: Bool = false,
  is_removed: Bool = false,
}

data Draw { heats: List<ModelHeat> }

// Whoever has `place - 1` surfers ahead of them, and all the rest behind.
fn ModelHeat.holder(self, place: Int) -> Text? {
  at = try @merits.find_where(own => {
    @merits.count(other => other > own) == place - 1
      and @merits.count(other => other < own) == @size - place
  })

  @surfers[at]
}

fn Draw.taken(self) -> List<(Int, Int)> {
  @heats.filter(heat => not heat.is_removed).flat_map(heat => heat.takes)
}

fn Draw.qualifiers(self, at: Int) -> List<Text?> {
  @heats[at].takes.map(((from, place)) => if @heats[from].is_final {
    @heats[from].holder(place)
  } else {
    none
  })
}

// Expects the first of the refusals that applies, and returns true if none does.
fn is_accepted(reply: Reply, refusals: [(Str, Bool)]) -> Bool {
  if refusals.first_where(((_, applies)) => applies) is some((code, _)) {
    expect reply.text_at("error") == code
    return false
  }

  expect reply.status() is 200 | 201 | 204
  true
}

fn Draw.plan(edit self, name: Name, takes: [(Int, Int)]) {
  first = @heats[0].real
  reply = first.judges()
    .send_plan(Draft([name], takes.map(((from, place)) => @heats[from].real.place(place))))
  taken = @taken() + takes
  refusals = [
    ("unknown_heat", takes.any(((from, _)) => @heats[from].is_removed)),
    ("bad_place", takes.any(((from, place)) => place > @heats[from].size)),
    ("place_taken", Set.of(taken).size < taken.size),
    (
      "tie_unresolved",
      takes.any(((from, place)) => @heats[from].is_final and @heats[from].holder(place) is none),
    ),
  ]

  if not is_accepted(reply, refusals) { return }
  real = TestHeat { ..first, path: "/heats/{reply.text_at("id")}" }
  @heats.push(ModelHeat { real, surfers: [name], size: 1 + takes.size, takes })
}

fn Draw.remove(edit self, at: Int) {
  refusals = [
    ("not_found", @heats[at].is_removed),
    ("already_started", not @heats[at].merits.is_empty()),
    ("heat_in_use", @taken().any(((from, _)) => from == at)),
  ]

  if is_accepted(@heats[at].real.send_remove(), refusals) { @heats[at].is_removed = true }
}

// Returns the heat's surfers, if it started.
fn Draw.start(self, at: Int) -> List<Text>? {
  (heat, qualifiers) = (@heats[at], @qualifiers(at))
  surfers = heat.surfers + qualifiers.filter_map(surfer => surfer)
  refusals = [
    ("not_found", heat.is_removed),
    ("already_started", not heat.merits.is_empty()),
    ("awaiting_qualifiers", qualifiers.has(none)),
    ("repeated_surfer", Set.of(surfers.map(surfer => surfer.lower_ascii())).size < surfers.size),
  ]

  if not is_accepted(heat.real.send_start(), refusals) { return none }
  surfers
}

// This leaves the model as it was, since a reset has to.
fn Draw.false_start(self, at: Int) {
  heat = @heats[at]
  has_started = @start(at) is not none
  refusals = [
    ("not_found", heat.is_removed),
    ("heat_final", heat.is_final),
    ("not_empty", not heat.merits.is_empty()),
    ("not_started", not has_started),
  ]

  _ = is_accepted(heat.real.send_reset(), refusals)
}

fn Draw.run_and_finalize(edit self, at: Int, points: [WholePoints]) {
  heat = @heats[at]
  surfers = @start(at) else return
  for seat, surfer in surfers { heat.real.score(surfer, ["{points[seat]}"]) }
  heat.real.stop()
  @heats[at].surfers = surfers
  @heats[at].merits = points[..heat.size].map(whole => 10 * whole)
  @finalize(at)
}

// The head judge puts the surfers in reverse order, and tries again to finalize.
fn Draw.break_ties(edit self, at: Int) {
  heat = @heats[at]
  refusals = [
    ("not_found", heat.is_removed),
    ("heat_final", heat.is_final),
    ("not_ended", heat.merits.is_empty()),
  ]
  if not is_accepted(heat.real.send_tiebreak(heat.surfers.reversed()), refusals) { return }
  for seat in 0..heat.size { @heats[at].merits[seat] += seat }
  @finalize(at)
}

fn Draw.finalize(edit self, at: Int) {
  wanted = @taken() + [(at, 1)]  // One surfer advances from each of these heats.
  is_tied = wanted.any(((from, place)) => from == at and @heats[at].holder(place) is none)
  @heats[at].is_final = is_accepted(@heats[at].real.send_finalize(), [("tie_unresolved", is_tied)])
}

fn Draw.take_step(edit self, step: Step) {
  count = @heats.size
  match step {
    :plan(named, picks) =>
      @plan(entrants[named], picks.map(((pick, place)) => (pick % count, Int(place))))
    :remove(pick) => @remove(pick % count)
    :false_start(pick) => @false_start(pick % count)
    :run_and_finalize(pick, points) => @run_and_finalize(pick % count, points)
    :break_ties(pick) => @break_ties(pick % count)
    :crash => {
      kill()
      start([])
    }
  }
}

fn Draw.compare(self) {
  expect organizer().get("/heats").int_at("heats.size") == @heats.count(heat => not heat.is_removed)
  for at, heat in @heats {
    if heat.is_removed { continue }
    shown = organizer().get(heat.real.path)
    expect shown.json_at("surfers") == json.encode(heat.surfers)
    for slot, surfer in @qualifiers(at) {
      expect shown.json_at("qualifiers.{slot}.surfer") == json.encode(surfer)
    }
  }
}

test "the server runs a draw as a plain model does" (steps: Steps) with scenarios {
  set_time_limit(120s)
  with_server(() => {
    first = ModelHeat {
      real: planned_heat(Draft(["Kai", "Leo", "Zoe"])),
      surfers: ["Kai", "Leo", "Zoe"],
      size: 3,
    }

    var draw = Draw { heats: [first] }
    for step in steps {
      draw.take_step(step)
      draw.compare()
    }

    // Generated steps seldom reach the later heats, so this runs whatever is left.
    for at in 0..draw.heats.size {
      draw.false_start(at)
      draw.compare()
      draw.run_and_finalize(at, [1, 2, 2])
      draw.break_ties(at)
    }

    draw.compare()
  })
}
