// What callers are sent about a heat. These have their own types, so that a field that's added to
// a stored row isn't sent by accident.
import json { Json }
import ./draw { Heats, qualifier_names }
import ./heat { Flag, Heat, Status }
import ./ride { Scorecard, card_score }
import ./scoring { Mark, Points, ride_score }
import ./standings { form_of, needed_score, standings }

// `surfer` is null until the earlier heat is final.
pub data QualifierView { heat: Text, place: Int, surfer: Text? }

pub QualifierView is Json { writes_null = true }

pub data HeatView {
  id: Text,
  name: Text,
  surfers: List<Text>,
  qualifiers: List<QualifierView>,
  panel: List<Text>,
  head_judge: Text,
  minutes: Int,
  penalty_percent: Int,
  advancing: Int,
  status: Status,
  started_at: Moment?,
  ends_at: Moment?,
  tiebreak: List<Text>?,
}

pub HeatView is Json { writes_null = true }

pub fn heat_view(heats: Heats, id: Str, heat: Heat, now: Moment) -> HeatView {
  plan = heat.plan
  names = qualifier_names(heats, heat)
  qualifiers = List.filled_by(names.size, at => QualifierView {
    heat: plan.qualifiers[at].heat,
    place: plan.qualifiers[at].place,
    surfer: names[at],
  })

  HeatView {
    id,
    name: plan.name,
    surfers: heat.surfers().map(surfer => Text(surfer)),
    qualifiers,
    panel: plan.panel,
    head_judge: plan.head_judge,
    minutes: plan.minutes,
    penalty_percent: plan.penalty_percent,
    advancing: plan.advancing,
    status: heat.status(now),
    started_at: heat.period?.started_at,
    ends_at: heat.period?.ends_at,
    tiebreak: heat.tiebreak,
  }
}

pub type RideStatus = open | scored | void
pub data MarkView { judge: Text, mark: Mark }

// `marks` and `score` are null until the whole panel has marked the ride. A void keeps them.
pub data RideView {
  number: Int,
  surfer: Text,
  caught_at: Moment,
  status: RideStatus,
  awaiting: List<Text>,
  marks: List<MarkView>?,
  score: Mark?,
  void_reason: Text?,
}

pub RideView is Json { writes_null = true }

pub fn ride_view(heat: Heat, number: Int) -> RideView {
  // A void ride shows just its record, which the store never lets change.
  claim if succeeds and heat.rides[number - 1].judging is :void(record) {
    result.status is :void
      and result.awaiting.is_empty()
      and result.void_reason == record.reason
      and shows_card(result, record.card)
  }

  ride = heat.ride(number)
  status: RideStatus = match ride.judging {
    :open(_) => :open
    :scored(_) => :scored
    :void(_) => :void
  }

  shown = ride.shown_card()
  RideView {
    number,
    surfer: ride.surfer,
    caught_at: ride.caught_at,
    status,
    awaiting: ride.awaited(),
    marks: shown.map(card => card.map(given => MarkView { judge: given.judge, mark: given.mark })),
    score: shown.map(card => card_score(card)),
    void_reason: if ride.judging is :void(record) { record.reason } else { none },
  }
}

spec fn shows_card(view: RideView, kept: Scorecard?) -> Bool {
  card = kept else return view.marks is none and view.score is none
  view.score == ride_score(card.map(given => given.mark))
    and view.marks is some(marks)
    and marks.size == card.size
    and every at, given in card {
      marks[at].judge == given.judge and marks[at].mark == given.mark
    }
}

pub type RulingView = pending | upheld | dismissed

// `incident` is null unless the flag is upheld.
pub data FlagView {
  number: Int,
  surfer: Text,
  note: Text,
  raised_by: Text,
  raised_at: Moment,
  ruling: RulingView,
  incident: Int?,
}

pub FlagView is Json { writes_null = true }

pub fn flag_view(heat: Heat, number: Int) -> FlagView {
  flag = heat.flag(number)
  ruling: RulingView = match flag.ruling {
    :pending => :pending
    :upheld(_) => :upheld
    :dismissed => :dismissed
  }

  Flag { surfer, note, raised_by, raised_at, .. } = flag
  FlagView { number, surfer, note, raised_by, raised_at, ruling, incident: flag.incident() }
}

// What a surfer needs is null if a 10 isn't enough.
pub data StandingView {
  place: Int,
  surfer: Text,
  best: Mark,
  second: Mark,
  incidents: Int,
  penalty: Mark,
  total: Points,
  needs_to_lead: Mark?,
  needs_to_advance: Mark?,
}

pub StandingView is Json { writes_null = true }

pub data StandingsView is Json { status: Status, standings: List<StandingView> }

pub fn standings_view(heat: Heat, now: Moment) -> StandingsView {
  rows = standings(heat)
  shown = rows.map(row => {
    form = form_of(heat, row.surfer)
    StandingView {
      place: row.place,
      surfer: row.surfer,
      best: row.showing.tally.best,
      second: row.showing.tally.second,
      incidents: heat.incidents(row.surfer).size,
      penalty: row.showing.tally.penalty,
      total: row.showing.tally.total,
      needs_to_lead: needed_score(form, rows, 1),
      needs_to_advance: needed_score(form, rows, heat.plan.advancing),
    }
  })

  StandingsView { status: heat.status(now), standings: shown }
}
