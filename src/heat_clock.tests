// Starting and stopping a heat, and its time running out. undoing.tests has resumes and resets.
import server/scenarios { move_clock, wait }
import ./contest { organizer, planned_heat, refusal, running_heat, with_server }

with scenarios

// A heat and its standings each have the status.
fn expect_status(path: Str, status: Str) {
  expect organizer().get(path).text_at("status") == status
  expect organizer().get("{path}/standings").text_at("status") == status
}

test "a heat runs for its minutes from when an official starts it" {
  with_server(() => {
    heat = planned_heat()
    wait(1h)
    expect_status(heat.path, "planned")
    expect refusal(heat.send_start(by: heat.panel[0].client)) == "403 not_allowed"
    expect heat.send_start(by: heat.head.client).is_time_near("ends_at", 20m)
    wait(19m + 59s)
    expect_status(heat.path, "running")
    wait(1s)
    expect_status(heat.path, "ended")
    expect refusal(heat.send_start()) == "409 already_started"
    expect refusal(heat.send_stop()) == "409 already_ended"
  })
}

test "an official can stop a heat early" {
  with_server(() => {
    heat = planned_heat()
    expect refusal(heat.send_stop(by: heat.head.client)) == "409 not_started"
    heat.start()
    expect refusal(heat.send_stop(by: heat.panel[0].client)) == "403 not_allowed"
    expect heat.send_stop(by: heat.head.client).text_at("status") == "ended"
  })
}

test "a heat that was stopped stays ended when the server's clock is set back" {
  step = each(30s, 5m, 1h)
  with_server(() => {
    heat = running_heat()
    wait(10m)
    missed = Clock.now()
    wait(1s)
    stopped = heat.send_stop(by: heat.head.client)
    move_clock(-step)

    expect heat.head.client.get(heat.path).text_at("status") == "ended"
    expect refusal(heat.send_ride("Kai", by: heat.head.client)) == "409 outside_heat"
    expect refusal(heat.send_stop(by: heat.head.client)) == "409 already_ended"
    expect heat.head.client.get(heat.path).body == stopped.body

    // Its judging can still be finished.
    expect heat.send_ride("Kai", missed, by: heat.head.client).status() == 201
    heat.mark_all(heat.ride_path(1), "5")

    heat.finalize()
  })
}

// Nothing is saved as a heat's time runs out, so only the clock says that it has.
test "a heat whose time ran out goes by the server's clock, until it's final" {
  with_server(() => {
    (ended, final) = (running_heat(), running_heat())
    for heat in [ended, final] { heat.score("Kai", ["5"]) }
    wait(21m)
    final.finalize()
    move_clock(-5m)
    expect_status(ended.path, "running")
    expect_status(final.path, "final")

    ended.stop()
    ended.finalize()
  })
}
