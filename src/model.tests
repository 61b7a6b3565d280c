// Runs generated steps on the server and on a plain model of the spec, and compares them after each
// one. The model counts in hundredths, and calls nothing of the server's.
import json
import server/scenarios { Reply, kill, start, wait }
import ./contest { Judge, TestHeat, new_judge, organizer, running_heat, with_server }

type Surfer = kai | leo

fn Surfer.title(self) -> Str {
  if self is :kai { "Kai" } else { "Leo" }
}

// The first four are the panel, the fifth is the head judge, and the sixth is a spare.
type Person = Int where 0 <= it <= 5
const head = 4

type Hundredths = Int where 0 <= it <= 1000
type Pick = Int where 0 <= it <= 2  // counts back from the latest ride or flag

type Step =
  | ride(Surfer)
  | mark(Person, Pick, Hundredths)
  | mark_owed(Pick, [Hundredths; 4])
  | scored_ride(Surfer, [Hundredths; 4])
  | void(Pick)
  | flag(Person, Surfer)
  | rule(Pick, Bool)
  | substitute(Person, Person)
  | finalize
  | crash

type Steps = List<Step> where it.size <= 20
type Share = Int where 0 <= it <= 100

data ModelRide {
  surfer: Surfer,
  owed_by: List<Int>,
  marks: Map<Int, Int> = Map(),
  is_void: Bool = false,
}

data ModelFlag { surfer: Surfer, is_upheld: Bool? = none }

data Model {
  heat: TestHeat,
  people: List<Judge>,
  percent: Int,
  panel: List<Int> = [0, 1, 2, 3],
  rides: List<ModelRide> = [],
  flags: List<ModelFlag> = [],
  is_final: Bool = false,
}

fn ModelRide.is_open(self) -> Bool { not @is_void and not @owed_by.is_empty() }

fn ModelRide.score(self) -> Int? {
  if @is_void or @is_open() { return none }
  marks = @marks.values()
  middle_two = marks.sum() - (try marks.min()) - (try marks.max())
  (middle_two + 1) / 2
}

fn Model.total(self, surfer: Surfer) -> Int {
  var best = 0, second = 0, lost_percent = 0
  for ride in @rides {
    if ride.surfer == surfer and ride.score() is some(score) {
      second = max(second, min(best, score))
      best = max(best, score)
    }
  }

  for flag in @flags {
    if flag.surfer == surfer and flag.is_upheld == true { lost_percent += @percent }
  }

  best + max(0, second - second * lost_percent / 100)
}

fn decimal(hundredths: Int) -> Text { "{hundredths / 100}.{(hundredths % 100).zero_pad(2)}" }

fn Model.ride_path(self, at: Int) -> Text { "{@heat.path}/rides/{at + 1}" }

// Expects the server to have done what was asked just if the model allows it, and returns whether
// it did.
fn Model.agrees(self, reply: Reply, is_allowed: Bool) -> Bool {
  if is_allowed and not @is_final {
    expect reply.status() is 200 | 201
    return true
  }

  expect reply.status() is 403 | 404 | 409
  false
}

fn Model.take_step(edit self, step: Step) {
  match step {
    :ride(surfer) => {
      // The wave was caught as the heat began, so it can be logged after the heat has been stopped.
      body = json.object()
        .put("surfer", surfer.title())
        .put("caught_at", organizer().get(@heat.path).text_at("started_at"))
      if @agrees(organizer().post("{@heat.path}/rides", body.finish()), true) {
        @rides.push(ModelRide { surfer, owed_by: @panel })
      }
    }
    :mark(person, pick, mark) => {
      at = @rides.size - 1 - pick
      may = @panel.has(person)
        and @rides.get(at) is some(ride)
        and ride.is_open()
        and (ride.owed_by.has(person) or ride.marks.has(person))
      if @agrees(@people[person].mark(@ride_path(at), decimal(mark)), may) {
        @rides[at].marks[person] = mark
        @rides[at].owed_by.retain(other => other != person)
      }
    }
    :mark_owed(pick, marks) => if @rides.get(@rides.size - 1 - pick) is some(ride) {
      for at, person in copy ride.owed_by { @take_step(:mark(person, pick, marks[at])) }
    }
    :scored_ride(surfer, marks) => {
      @take_step(:ride(surfer))
      @take_step(:mark_owed(0, marks))
    }
    :void(pick) => {
      at = @rides.size - 1 - pick
      if @agrees(@heat.head.client.post("{@ride_path(at)}/void", ""), at >= 0) {
        @rides[at].is_void = true
      }
    }
    :flag(person, surfer) => {
      body = json.object().put("surfer", surfer.title()).finish()
      may = @panel.has(person) or person == head
      if @agrees(@people[person].client.post("{@heat.path}/flags", body), may) {
        @flags.push(ModelFlag { surfer })
      }
    }
    :rule(pick, is_upheld) => {
      at = @flags.size - 1 - pick
      reply = @heat.head.rule(
        "{@heat.path}/flags/{at + 1}",
        if is_upheld { "upheld" } else { "dismissed" },
      )
      if @agrees(reply, at >= 0) { @flags[at].is_upheld = is_upheld }
    }
    :substitute(leaving, joining) => {
      may = @panel.has(leaving)
        and not @panel.has(joining)
        and not @rides.any(
          ride => ride.is_open() and ride.owed_by.has(leaving) and ride.marks.has(joining)
        )
      if @agrees(@heat.substitute(@people[leaving], @people[joining]), may) {
        for edit person in @panel {
          if person == leaving { person = joining }
        }

        for edit ride in @rides {
          for edit person in ride.owed_by {
            if person == leaving { person = joining }
          }
        }
      }
    }
    :finalize => {
      _ = organizer().post("{@heat.path}/stop", "")
      may = not @rides.any(ride => ride.is_open())
        and @flags.all(flag => flag.is_upheld is not none)
      if @agrees(@heat.finalize(), may) { @is_final = true }
    }
    :crash => {
      kill()
      start([])
    }
  }
}

fn Model.compare(self) {
  rides = organizer().get("{@heat.path}/rides")
  expect rides.int_at("rides.size") == @rides.size
  for at, ride in @rides {
    expect rides.json_at("rides.{at}.score")
      == (ride.score().map(score => decimal(score)) else "null")
    expect (rides.json_at("rides.{at}.marks") == "null") == (ride.score() is none)
  }

  standings = @heat.standings()
  for surfer in Surfer.all {
    expect standings.contains("{surfer.title()} {decimal(@total(surfer))}")
  }

  if @total(:kai) > @total(:leo) {
    expect standings.starts_with("1 Kai") and standings.contains("2 Leo")
  }

  if @total(:leo) > @total(:kai) {
    expect standings.starts_with("1 Leo") and standings.contains("2 Kai")
  }
}

test "the server agrees with a plain model" (percent: Share, steps: Steps) with scenarios {
  set_time_limit(120s)
  with_server(() => {
    heat = running_heat(panel_size: 4, penalty_percent: percent)
    var model = Model { heat, people: heat.panel + [heat.head, new_judge("Spare")], percent }
    wait(1m)
    for step in steps {
      model.take_step(step)
      model.compare()
    }
  })
}
