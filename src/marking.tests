// Giving and correcting marks. secrecy.tests checks that sealed ones give nothing away.
import json
import tasks
import server/scenarios
import ./contest { Judge, new_judge, organizer, refusal, running_heat, with_server }

with scenarios

test "marks are shown, and the ride is scored, only once the last is in" {
  with_server(() => {
    heat = running_heat(panel_size: 5)
    ride = heat.ride("Kai")
    for seat, mark in ["8.5", "8.5", "6", "7.25"] { heat.panel[seat].mark(ride, mark) }

    last = heat.panel[4]
    for client in [last.client, heat.panel[0].client, heat.head.client, organizer()] {
      shown = client.get(ride)
      expect shown.json_at("marks") == "null" and shown.json_at("score") == "null"
      expect shown.json_at("awaiting") == json.encode([last.id])
    }

    expect heat.panel[3].client.get("{ride}/mark").body == `{"mark":7.25}`
    expect last.client.get("{ride}/mark").status() == 404

    expect last.send_mark(ride, "6").json_at("score") == "7.25"
    shown = heat.head.client.get(ride)
    expect shown.int_at("awaiting.size") == 0
    for seat, mark in ["8.50", "8.50", "6.00", "7.25", "6.00"] {
      expect shown.text_at("marks.{seat}.judge") == heat.panel[seat].id
      expect shown.json_at("marks.{seat}.mark") == mark
    }
  })
}

test "a judge can correct their mark until the last is in" {
  with_server(() => {
    heat = running_heat()
    ride = heat.ride("Kai")
    for mark in ["0.6", "9", "6"] {
      expect heat.panel[0].send_mark(ride, mark).int_at("awaiting.size") == 2
    }

    heat.panel[1].mark(ride, "0")
    expect heat.panel[2].send_mark(ride, "10").json_at("score") == "6.00"
    for judge in heat.panel {
      expect refusal(judge.send_mark(ride, "7")) == "409 already_scored"
    }

    expect heat.panel[0].client.get("{ride}/mark").body == `{"mark":6.00}`
  })
}

test "only the panel marks a ride, from 0 to 10 in hundredths" {
  with_server(() => {
    heat = running_heat()
    ride = heat.ride("Kai")
    for outsider in [heat.head, new_judge("Other"), Judge { id: "", client: organizer() }] {
      expect refusal(outsider.send_mark(ride, "5")) == "403 not_allowed"
    }

    for mark in ["-0.01", "10.01", "5.005", "null", "1e99"] {
      expect heat.panel[0].send_mark(ride, mark).status() == 400
    }

    expect heat.panel[0].send_mark(heat.ride_path(2), "5").status() == 404
    expect organizer().get(ride).int_at("awaiting.size") == 3
  })
}

test "when the panel marks at once, no mark is lost and only the last judge is shown them" {
  with_server(() => {
    heat = running_heat()
    ride = heat.ride("Kai")
    replies = simulate(
      only: [],
      () => tasks.map_index(3, seat => heat.panel[seat].send_mark(ride, "{seat + 4}")),
    )
    expect replies.all(reply => reply.status() == 200)
    expect replies.count(reply => reply.json_at("marks") != "null") == 1
    expect organizer().get(ride).json_at("score") == "5.00"
  })
}
