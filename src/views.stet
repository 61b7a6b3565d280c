// What callers are sent about a heat. These have their own types, so that a field that's added to
// a stored row isn't sent by accident.
import json { Json }
import ./heat { Heat }

pub data HeatView is Json {
  id: Text,
  name: Text,
  surfers: List<Text>,
  panel: List<Text>,
  head_judge: Text,
  minutes: Int,
  penalty_percent: Int,
}

pub fn heat_view(id: Str, heat: Heat) -> HeatView {
  plan = heat.plan
  HeatView {
    id,
    name: plan.name,
    surfers: plan.surfers.map(surfer => Text(surfer)),
    panel: plan.panel,
    head_judge: plan.head_judge,
    minutes: plan.minutes,
    penalty_percent: plan.penalty_percent,
  }
}
