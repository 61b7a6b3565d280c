// Runs generated steps on the server and on a plain model of the spec, and compares them after each
// one. The model counts in hundredths, and calls nothing of the server's.
import json
import server/scenarios { Reply, kill, start, wait }
import ./contest {
  Draft, Judge, TestHeat, eight_surfers, new_judge, organizer, refusal, running_heat, time_at,
  with_server,
}

type SurferCount = Int where 2 <= it <= 8
type PanelSize = Int where 3 <= it <= 9

// These wrap around, in a heat that has fewer. The first person is the head judge, the second is a
// spare, and the rest are the panel.
type Surfer = Int where 0 <= it <= 7
type Person = Int where 0 <= it <= 10
const head = 0

type Hundredths = Int where 0 <= it <= 1000
type Pick = Int where 0 <= it <= 2  // counts back from the latest ride or flag

// A wave is caught this many times 5 seconds into the heat, so that waves are often close.
type WaveTime = Int where 0 <= it <= 4

type Incident = Int where 1 <= it <= 3

type Reason = Text where it.char_count() <= 200

type Step =
  | ride(Surfer, WaveTime, is_another_wave: Bool)
  | live_ride(Surfer)  // Its wave is caught just now.
  | mark(Person, Pick, Hundredths)
  | mark_owed(Pick, [Hundredths; 9])
  | scored_ride(Surfer, [Hundredths; 9])
  | void(Pick, Reason?)
  | flag(Person, Surfer)
  | uphold(Pick, Incident?)
  | dismiss(Pick)
  | substitute(Person, Person)
  | stop
  | resume
  | reset                    // If that's allowed, the heat is then started again.
  | run_out                  // The heat's 20 minutes pass.
  | break_ties([Surfer; 8])  // The surfers are sorted by these.
  | finalize
  | crash

type Steps = List<Step> where it.size <= 20
type Share = Int where 0 <= it <= 100

data ModelRide {
  surfer: Text,
  seconds_in: Int,
  owed_by: List<Int>,
  marks: Map<Int, Int> = Map(),
  is_void: Bool = false,
  void_reason: Reason? = none,
}

data ModelFlag { surfer: Text, is_ruled_on: Bool = false, incident: Int? = none }

data Model {
  heat: TestHeat,
  people: List<Judge>,
  percent: Int,
  advancing: Int,
  surfers: List<Text>,
  panel: List<Int>,
  rides: List<ModelRide> = [],
  flags: List<ModelFlag> = [],
  tiebreak: List<Text> = [],
  cards_at_tiebreak: List<Card> = [],  // what the head judge saw, on giving it
  is_stopped: Bool = false,
  is_out_of_time: Bool = false,
  is_final: Bool = false,
}

fn Model.new(surfer_count: SurferCount, panel_size: PanelSize, percent: Share) -> Model {
  (surfers, advancing) = (eight_surfers[..surfer_count], (surfer_count + 1) / 2)
  heat = running_heat(Draft(surfers, advancing: advancing, penalty_percent: percent), panel_size)
  wait(1m)
  Model {
    heat,
    people: [heat.head, new_judge("Spare")] + heat.panel,
    percent,
    advancing,
    surfers,
    panel: List.filled_by(panel_size, seat => seat + 2),
  }
}

fn Model.surfer(self, drawn: Surfer) -> Text { @surfers[drawn % @surfers.size] }
fn Model.person(self, drawn: Person) -> Int { drawn % @people.size }

// These are positions from 0, and are negative if there aren't that many.
fn Model.picked_ride(self, pick: Pick) -> Int { @rides.size - 1 - pick }
fn Model.picked_flag(self, pick: Pick) -> Int { @flags.size - 1 - pick }

fn Model.has_ended(self) -> Bool { @is_stopped or @is_out_of_time }

fn ModelRide.is_open(self) -> Bool { not @is_void and not @owed_by.is_empty() }

// A ride shows its score once all of its marks are in, even if it's then voided.
fn ModelRide.score(self) -> Int? {
  if not @owed_by.is_empty() { return none }
  marks = @marks.values()
  (sum, count) = (marks.sum() - (try marks.min()) - (try marks.max()), marks.size - 2)
  sum / count + Int(2 * (sum % count) >= count)
}

fn Model.incidents(self, surfer: Str) -> Int {
  [1, 2, 3].count(number => @flags.any(flag => flag.surfer == surfer and flag.incident == number))
}

// One surfer's scored waves, and the share of the second that they lose.
data Card { surfer: Text, scores: List<Int>, percent_lost: Int }

fn Model.card(self, surfer: Str) -> Card {
  counted = @rides.filter(ride => ride.surfer == surfer and not ride.is_void)
  scores = counted.filter_map(ride => ride.score())
  Card { surfer, scores, percent_lost: @incidents(surfer) * @percent }
}

// The `n`th best wave, or 0 if there aren't that many.
fn Card.wave(self, n: Int) -> Int {
  @scores.filter(score => @scores.count(other => other >= score) >= n).max() else 0
}

fn Card.penalty(self) -> Int {
  second = @wave(2)
  min(second, second * @percent_lost / 100)
}

fn Card.total(self) -> Int { @wave(1) + @wave(2) - @penalty() }

fn Model.cards(self) -> List<Card> { @surfers.map(surfer => @card(surfer)) }

// How far ahead it is on whatever first splits the two, or 0 if they're tied.
fn Card.lead_over(self, other: Card) -> Int {
  if @total() != other.total() { return @total() - other.total() }
  for n in 1..=max(@scores.size, other.scores.size) {
    if n != 2 and @wave(n) != other.wave(n) { return @wave(n) - other.wave(n) }
  }

  0
}

fn Model.is_ahead(self, one: Card, other: Card) -> Bool {
  lead = one.lead_over(other)
  if lead != 0 { return lead > 0 }
  first = @tiebreak.first_where(name => name == one.surfer or name == other.surfer)
  first == one.surfer and first != other.surfer
}

// What the surfer needs, as JSON. It tries every score, from the lowest up.
fn Model.needs(self, own: Card, line: Int) -> Text {
  rivals = @surfers.filter(surfer => surfer != own.surfer).map(surfer => @card(surfer))
  if rivals.count(rival => not @is_ahead(own, rival)) < line { return "0.00" }
  for score in 1..=1000 {
    better = Card { ..own, scores: own.scores + [score] }
    if rivals.count(rival => not @is_ahead(better, rival)) < line { return decimal(score) }
  }

  "null"
}

// Each row of the standings, as JSON. It hands out the places from the first down.
fn Model.standings(self) -> List<Text> {
  var rows = List<Text>(), left = @cards()
  while not left.is_empty() {
    place = rows.size + 1
    leaders = left.filter(card => not left.any(other => @is_ahead(other, card)))
    left.retain(card => not leaders.has(card))
    for card in leaders {
      waves = "\"best\":{decimal(card.wave(1))},\"second\":{decimal(card.wave(2))}"
      result = "\"penalty\":{decimal(card.penalty())},\"total\":{decimal(card.total())}"
      incidents = "\"incidents\":{@incidents(card.surfer)}"
      needs = "\"needs_to_lead\":{@needs(card, 1)},\"needs_to_advance\":{@needs(card, @advancing)}"
      rows.push(
        "\{\"place\":{place},\"surfer\":\"{card.surfer}\",{waves},{incidents},{result},{needs}}"
      )
    }
  }

  rows
}

// Why a heat that has ended can't be made final, if it can't.
fn Model.holdup(self) -> Text? {
  if @is_final { return "heat_final" }
  if @rides.any(ride => ride.is_open()) { return "marks_outstanding" }
  if not @flags.all(flag => flag.is_ruled_on) { return "rulings_outstanding" }
  cards = @cards()
  for card in cards {
    ahead = cards.count(other => @is_ahead(other, card))
    behind = cards.count(other => @is_ahead(card, other))
    if ahead < @advancing and ahead + behind < cards.size - 1 { return "tie_unresolved" }
  }

  for one in @cards_at_tiebreak {
    for other in @cards_at_tiebreak {
      is_tied = @card(one.surfer).lead_over(@card(other.surfer)) == 0
      if is_tied and one.lead_over(other) != 0 { return "tiebreak_outdated" }
    }
  }

  none
}

fn decimal(hundredths: Int) -> Text { "{hundredths / 100}.{(hundredths % 100).zero_pad(2)}" }

// ## The steps
// Each sends its request, and changes the model if that's allowed.

fn Model.ride_path(self, at: Int) -> Text { @heat.ride_path(at + 1) }
fn Model.flag_path(self, at: Int) -> Text { @heat.flag_path(at + 1) }

// Expects the server to have done what was asked just if the model allows it, and returns whether
// it did.
fn Model.agrees(self, reply: Reply, is_allowed: Bool) -> Bool {
  if is_allowed and not @is_final {
    expect reply.status() is 200 | 201
    return true
  }

  expect reply.status() is 403 | 404 | 409
  false
}

fn Model.log_ride(edit self, surfer: Str, seconds_in: Int, is_another_wave: Bool) {
  started_at = time_at(organizer().get(@heat.path), "started_at")
  is_logged = @rides.any(ride => {
    ride.surfer == surfer and not ride.is_void and -10 < ride.seconds_in - seconds_in < 10
  })

  // The wave was caught in the first minute, so it can be logged after the heat is stopped.
  reply = @heat.send_ride(surfer, started_at + 1s * seconds_in, is_another_wave)
  if @agrees(reply, is_another_wave or not is_logged) {
    @rides.push(ModelRide { surfer, seconds_in, owed_by: @panel })
  }
}

fn Model.log_live_ride(edit self, surfer: Str) {
  if @agrees(@heat.send_ride(surfer, another_wave: true), not @has_ended()) {
    // It's at least this far in, which is all that matters to the other waves.
    @rides.push(ModelRide { surfer, seconds_in: 60, owed_by: @panel })
  }
}

fn Model.mark(edit self, person: Int, at: Int, mark: Hundredths) {
  may = @panel.has(person)
    and @rides.get(at) is some(ride)
    and ride.is_open()
    and (ride.owed_by.has(person) or ride.marks.has(person))
  if @agrees(@people[person].send_mark(@ride_path(at), decimal(mark)), may) {
    @rides[at].marks[person] = mark
    @rides[at].owed_by.retain(other => other != person)
  }
}

fn Model.mark_owed(edit self, at: Int, marks: [Hundredths]) {
  ride = @rides.get(at) else return
  for turn, person in copy ride.owed_by { @mark(person, at, marks[turn]) }
}

fn Model.log_scored_ride(edit self, surfer: Str, marks: [Hundredths]) {
  @log_ride(surfer, seconds_in: 0, is_another_wave: true)
  @mark_owed(@picked_ride(0), marks)
}

fn Model.void(edit self, at: Int, reason: Reason?) {
  if @agrees(@heat.send_void(@ride_path(at), reason), at >= 0) and not @rides[at].is_void {
    @rides[at].is_void = true
    @rides[at].void_reason = reason
  }
}

fn Model.flag(edit self, person: Int, surfer: Str) {
  may = @panel.has(person) or person == head
  if @agrees(@heat.send_flag(surfer, by: @people[person].client), may) {
    @flags.push(ModelFlag { surfer })
  }
}

fn Model.uphold(edit self, at: Int, given: Incident?) {
  reply = @heat.send_ruling(@flag_path(at), "upheld", given.map(number => "{number}"))
  may = @flags.get(at) is some(flag)
    and (given is not none or flag.incident is not none or @incidents(flag.surfer) == 0)
  if @agrees(reply, may) {
    @flags[at].is_ruled_on = true
    @flags[at].incident = given else @flags[at].incident else 1
  }
}

fn Model.dismiss(edit self, at: Int) {
  if @agrees(@heat.send_ruling(@flag_path(at), "dismissed"), at >= 0) {
    @flags[at].is_ruled_on = true
    @flags[at].incident = none
  }
}

fn Model.substitute(edit self, leaving: Int, joining: Int) {
  may = @panel.has(leaving)
    and not @panel.has(joining)
    and not @rides.any(
      ride => ride.is_open() and ride.owed_by.has(leaving) and ride.marks.has(joining)
    )
  if not @agrees(@heat.send_substitution(@people[leaving], @people[joining]), may) { return }
  for edit person in @panel {
    if person == leaving { person = joining }
  }

  for edit ride in @rides {
    for edit person in ride.owed_by {
      if person == leaving { person = joining }
    }
  }
}

fn Model.stop(edit self) {
  if @agrees(@heat.send_stop(), not @has_ended()) { @is_stopped = true }
}

fn Model.resume(edit self) {
  if @agrees(@heat.send_resume(), @is_stopped) { @undo_stop_and_tiebreak() }
}

fn Model.reset(edit self) {
  if not @agrees(@heat.send_reset(), @rides.is_empty() and @flags.is_empty()) { return }
  expect @heat.send_start().is_time_near("ends_at", 20m)
  wait(1m)
  @undo_stop_and_tiebreak()
  @is_out_of_time = false
}

fn Model.undo_stop_and_tiebreak(edit self) {
  @is_stopped = false
  @tiebreak = []
  @cards_at_tiebreak = []
}

fn Model.run_out(edit self) {
  wait(20m)
  @is_out_of_time = true
}

fn Model.break_ties(edit self, keys: [Surfer]) {
  keyed = List.filled_by(@surfers.size, at => (keys[at], @surfers[at]))
  tiebreak = keyed.sorted().map(((_, name)) => name)
  if @agrees(@heat.send_tiebreak(tiebreak), @has_ended()) {
    @tiebreak = tiebreak
    @cards_at_tiebreak = @cards()
  }
}

fn Model.finalize(edit self) {
  @stop()
  reply = @heat.send_finalize()
  if @holdup() is some(code) {
    expect refusal(reply) == "409 {code}"
  } else {
    expect reply.status() == 200
    @is_final = true
  }
}

fn Model.take_step(edit self, step: Step) {
  match step {
    :ride(surfer, wave_time, is_another_wave) =>
      @log_ride(@surfer(surfer), wave_time * 5, is_another_wave)
    :live_ride(surfer) => @log_live_ride(@surfer(surfer))
    :mark(person, pick, mark) => @mark(@person(person), @picked_ride(pick), mark)
    :mark_owed(pick, marks) => @mark_owed(@picked_ride(pick), marks)
    :scored_ride(surfer, marks) => @log_scored_ride(@surfer(surfer), marks)
    :void(pick, reason) => @void(@picked_ride(pick), reason)
    :flag(person, surfer) => @flag(@person(person), @surfer(surfer))
    :uphold(pick, given) => @uphold(@picked_flag(pick), given)
    :dismiss(pick) => @dismiss(@picked_flag(pick))
    :substitute(leaving, joining) => @substitute(@person(leaving), @person(joining))
    :stop => @stop()
    :resume => @resume()
    :reset => @reset()
    :run_out => @run_out()
    :break_ties(keys) => @break_ties(keys)
    :finalize => @finalize()
    :crash => {
      kill()
      start([])
    }
  }
}

// ## The tests

fn Model.compare(self) {
  heat = organizer().get(@heat.path)
  expect heat.text_at("status")
    == if @is_final { "final" } else if @has_ended() { "ended" } else { "running" }
  expect (time_at(heat, "ends_at") == time_at(heat, "started_at") + 20m) == not @is_stopped
  expect heat.json_at("tiebreak")
    == if @tiebreak.is_empty() { "null" } else { json.encode(@tiebreak) }

  rides = organizer().get("{@heat.path}/rides")
  expect rides.int_at("rides.size") == @rides.size
  for at, ride in @rides {
    expect rides.json_at("rides.{at}.score")
      == (ride.score().map(score => decimal(score)) else "null")
    expect (rides.json_at("rides.{at}.marks") == "null") == (ride.score() is none)
    expect rides.text_at("rides.{at}.surfer") == ride.surfer
    expect rides.json_at("rides.{at}.void_reason") == json.encode(ride.void_reason)
    awaited = ride.owed_by.filter(_ => ride.is_open()).map(person => @people[person].id)
    expect rides.json_at("rides.{at}.awaiting") == json.encode(awaited)
    if ride.score() is not none {
      expect rides.int_at("rides.{at}.marks.size") == @panel.size
      for person, mark in ride.marks {
        given = "\"judge\":\"{@people[person].id}\",\"mark\":{decimal(mark)}"
        expect rides.json_at("rides.{at}.marks").contains(given)
      }
    }
  }

  flags = organizer().get("{@heat.path}/flags")
  for at, flag in @flags {
    expect flags.json_at("flags.{at}.incident") == json.encode(flag.incident)
  }

  standings = organizer().get("{@heat.path}/standings")
  shown =
    List.filled_by(standings.int_at("standings.size"), at => standings.json_at("standings.{at}"))
  expect shown == @standings()
}

test "the server agrees with a plain model" (
  surfer_count: SurferCount,
  panel_size: PanelSize,
  percent: Share,
  steps: Steps,
) with scenarios {
  set_time_limit(120s)
  with_server(() => {
    var model = Model(surfer_count, panel_size, percent)
    for step in steps {
      model.take_step(step)
      model.compare()
    }
  })
}

// The steps above seldom work the clock several times over.
const clock_steps: List<Step> = [
  :stop,
  :resume,
  :reset,
  :run_out,
  :flag(head, 0),
  :live_ride(1),
  :mark_owed(0, [500; 9]),
  :break_ties([0; 8]),
  :finalize,
]

type ClockPick = Int where 0 <= it < clock_steps.size
type ClockPicks = List<ClockPick> where it.size <= 12

test "the server works a heat's clock as the model does" (picks: ClockPicks) with scenarios {
  set_time_limit(120s)
  with_server(() => {
    var model = Model(surfer_count: 2, panel_size: 3, percent: 50)

    // Whatever went before, a heat that has time left can go on.
    for step in picks.map(pick => clock_steps[pick]) + [:stop, :resume, :live_ride(0)] {
      model.take_step(step)
      model.compare()
    }
  })
}

// The steps above seldom uphold several flags against a surfer who has two waves.
data Ruling { pick: Pick, is_upheld: Bool, incident: Incident? }
type Rulings = List<Ruling> where it.size <= 12

test "the server counts incidents as the model does, in whatever order they're ruled on" (
  percent: Share,
  flagged: [Surfer; 3],
  rulings: Rulings,
) with scenarios {
  set_time_limit(120s)
  with_server(() => {
    var model = Model(surfer_count: 2, panel_size: 3, percent)
    for wave in 0..4 { model.take_step(:scored_ride(wave, [833 - 111 * wave; 9])) }
    for surfer in flagged { model.take_step(:flag(head, surfer)) }
    for ruling in rulings {
      Ruling { pick, is_upheld, incident } = ruling
      model.take_step(if is_upheld { :uphold(pick, incident) } else { :dismiss(pick) })
      model.compare()
    }
  })
}

// Generated marks are seldom equal, so these have few values, and the surfers often tie.
type WholePoints = Int where 0 <= it <= 3
data Outing { waves: [WholePoints?; 4], has_penalty: Bool }

fn Model.take_outing(edit self, surfer: Surfer, outing: Outing) {
  for wave in outing.waves {
    if wave is some(points) { @take_step(:scored_ride(surfer, [points * 100; 9])) }
  }

  if outing.has_penalty {
    @take_step(:flag(head, surfer))
    @take_step(:uphold(0, none))
  }
}

test "the server breaks ties as the model does" (outings: [Outing; 8], keys: [Surfer; 8])
    with scenarios {
  set_time_limit(120s)
  with_server(() => {
    var model = Model(surfer_count: 8, panel_size: 3, percent: 50)
    for surfer, outing in outings { model.take_outing(surfer, outing) }
    model.compare()
    model.take_step(:stop)
    model.take_step(:break_ties(keys))
    model.compare()
  })
}

test "a tie holds up a heat just if it's for a place that advances" (points: [WholePoints; 5])
    with scenarios {
  set_time_limit(120s)
  with_server(() => {
    var model = Model(surfer_count: 5, panel_size: 3, percent: 50)
    for surfer, wave in points { model.take_step(:scored_ride(surfer, [wave * 100; 9])) }
    model.take_step(:finalize)
    model.compare()
  })
}

// Each of the ways in which a tie can come or go.
type Turn = wave(Surfer, WholePoints) | void(Pick) | penalty(Surfer) | dismiss(Pick)
type Turns = List<Turn> where it.size <= 5

fn Model.take_turns(edit self, turns: [Turn]) {
  for turn in turns {
    match turn {
      :wave(surfer, points) => @take_step(:scored_ride(surfer, [points * 100; 9]))
      :void(pick) => @take_step(:void(pick, none))
      :penalty(surfer) => {
        @take_step(:flag(head, surfer))
        @take_step(:uphold(0, 1))
      }
      :dismiss(pick) => @take_step(:dismiss(pick))
    }
  }
}

test "a tiebreak makes a heat final just if it splits only those who were tied when it was given" (
  before: Turns,
  keys: [Surfer; 8],
  after: Turns,
) with scenarios {
  set_time_limit(120s)
  with_server(() => {
    var model = Model(surfer_count: 3, panel_size: 3, percent: 100)
    for surfer in 0..3 { model.take_turns([:wave(surfer, 3)]) }
    model.take_turns(before)
    model.take_step(:stop)
    model.take_step(:break_ties(keys))
    model.take_turns(after)
    for step in [Step.finalize, :break_ties(keys), :finalize] {
      model.take_step(step)
      model.compare()
    }

    expect model.is_final
  })
}

test "each step of the countback decides a place, and tied surfers keep the heat's order"
    with scenarios {
  with_server(() => {
    var model = Model(surfer_count: 8, panel_size: 3, percent: 50)
    outings = [
      Outing { waves: [2, 2, 2, 2], has_penalty: false },
      Outing { waves: [1, 3, 1, 1], has_penalty: false },
      Outing { waves: [3, 1, 0, none], has_penalty: false },
      Outing { waves: [1, 3, none, none], has_penalty: false },
      Outing { waves: [3, 2, none, none], has_penalty: true },
      Outing { waves: [3, 1, 1, none], has_penalty: false },
      Outing { waves: [none; 4], has_penalty: true },
      Outing { waves: [3, 3, none, none], has_penalty: true },
    ]

    for surfer, outing in outings { model.take_outing(surfer, outing) }
    model.compare()
    expect model.heat.standings()
      == "1 Ivy 4.50, 2 Leo 4.00, 3 Bea 4.00, 4 Zoe 4.00, 4 Ana 4.00, "
        + "4 Tom 4.00, 7 Kai 4.00, 8 Ned 0.00"
  })
}

test "a panel of each size scores a ride as the model does, after a substitution" with scenarios {
  panel_size = each(3..10)
  with_server(() => {
    var model = Model(surfer_count: 2, panel_size, percent: 50)
    marks: [Hundredths; 9] = [701, 1000, 0, 702, 1000, 0, 333, 555, 818]
    steps: List<Step> = [
      :ride(0, 0, false),
      :mark(2, 0, 450),
      :ride(1, 0, false),
      :substitute(2, 1),
      :mark_owed(0, marks),
      :mark_owed(1, marks),
      :stop,
      :break_ties([0; 8]),  // With a panel of three, the two rides score the same.
      :finalize,
    ]
    for step in steps {
      model.take_step(step)
      model.compare()
    }

    expect model.is_final
  })
}
