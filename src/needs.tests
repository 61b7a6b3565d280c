// What a surfer needs on their next wave.
import server/scenarios
import ./contest { Draft, running_heat, with_server }

with scenarios

test "each surfer is shown what they need to lead and to advance" {
  with_server(() => {
    heat = running_heat(Draft(["Kai", "Leo", "Zoe", "Ana"], advancing: 2))
    heat.score("Kai", ["8", "6"])
    heat.score("Leo", ["7", "5"])
    heat.score("Zoe", ["6", "2"])
    heat.score("Ana", ["1"])

    // An 8 puts Zoe ahead of Kai on her third wave.
    needs = "Kai 0.00 0.00, Leo 7.01 0.00, Zoe 8.00 6.01, Ana null null"
    expect heat.needs() == needs
    flag = heat.flag("Zoe")
    heat.panel[0].mark(heat.ride("Zoe"), "10")
    expect heat.needs() == needs
    heat.rule(flag, "upheld")
    expect heat.needs() == "Kai 0.00 0.00, Leo 7.01 0.00, Zoe null 9.00, Ana null null"
  })
}

test "a needed score does it and a hundredth less doesn't, though a penalty is rounded" {
  with_server(() => {
    heat = running_heat()
    expect heat.needs() == "Kai 0.01 0.01, Leo 0.01 0.01"
    heat.score("Kai", ["8", "4"])
    heat.rule(heat.flag("Kai"), "upheld")
    heat.score("Leo", ["6", "5"])
    expect heat.standings() == "1 Leo 11.00, 2 Kai 10.00"
    expect heat.needs() == "Leo 0.00 0.00, Kai 5.99 5.99"

    heat.score("Kai", ["5.98"])
    expect heat.standings() == "1 Leo 11.00, 2 Kai 10.99"
    expect heat.needs() == "Leo 0.00 0.00, Kai 5.99 5.99"

    heat.score("Kai", ["5.99"])
    expect heat.standings() == "1 Kai 11.00, 2 Leo 11.00"
    expect heat.needs() == "Kai 0.00 0.00, Leo 5.01 5.01"
  })
}

test "a surfer can need a 10, and no more" {
  with_server(() => {
    heat = running_heat()
    heat.score("Kai", ["9.99", "0.01"])
    expect heat.needs() == "Kai 0.00 0.00, Leo 10.00 10.00"
    heat.score("Kai", ["0.02"])
    expect heat.needs() == "Kai 0.00 0.00, Leo null null"
  })
}
