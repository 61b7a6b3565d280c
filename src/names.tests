// Which spellings are one surfer's name.
import error
import unicode
import server/scenarios
import ./contest { Draft, new_judges, planned_heat, refusal, with_server }
import ./heat { Heat, Plan, Qualifier, sample_plan }

test "a plan can't have one name twice, with another i or an invisible character" with scenarios {
  (one, other) = each(
    ("Işık", "IŞIK"),
    ("İpek", "ipek"),
    ("Kai", "Kai\u{200b}"),
    ("Kai", "kai \u{200b}"),
    ("Kai", "K\u{ad}ai"),
  )

  with_server(() => {
    expect refusal(new_judges().send_plan(Draft([one, other]))) == "400 repeated_surfer"
  })
}

test "other accents tell two names apart, and names are shown as they were sent" with scenarios {
  (one, other) = each(("Işık", "Isik"), ("José", "Jose"), ("Żak", "Zak"), ("Ka\u{200b}İ", "Leo"))
  with_server(() => {
    added = new_judges().send_plan(Draft([one, other]))
    expect added.status() == 201
    expect added.text_at("surfers.0") == one and added.text_at("surfers.1") == other
  })
}

test "a heat can't start if its qualifier is one of its surfers, with another i" with scenarios {
  with_server(() => {
    a = planned_heat(Draft(["Işık", "Leo"]))
    a.start()
    a.score("Işık", ["5"])
    expect refusal(a.send_ride("IŞIK")) == "400 unknown_surfer"
    a.stop()
    a.finalize()
    expect refusal(a.judges().plan(Draft(["IŞIK"], [a.place(1)])).send_start())
      == "409 repeated_surfer"
  })
}

// Whether the two are refused as one surfer. Planning and starting have to agree on that.
fn is_repeated(one: Name, other: Name) -> Bool {
  named = Plan { ..sample_plan, surfers: [one, other] }
  var drawn =
    Heat(Plan { ..named, surfers: [one], qualifiers: [Qualifier { heat: "a", place: 1 }] })
  is_refused = is_refused_as_repeat(() => { _ = Heat(named) })
  expect is_refused_as_repeat(() => drawn.start(Moment.epoch(), [other])) == is_refused
  is_refused
}

fn is_refused_as_repeat(step: fn() fails error.Error) -> Bool {
  step() catch error.Error { code: "repeated_surfer", .. } { return true }
  false
}

// Each row has the spellings of one letter. Some have their accents as characters of their own.
const letters: List<List<Text>> = [
  ["i", "I", "ı", "İ", "I\u{307}", "i\u{307}", "ı\u{307}", "I\u{34f}\u{307}"],
  ["í", "Í", "ı\u{301}", "İ\u{301}", "i\u{200d}\u{301}"],
  ["ị", "Ị", "İ\u{323}", "ı\u{323}"],
  ["z", "Z"],
  ["ż", "Ż", "z\u{307}"],
  ["ş", "Ş", "S\u{327}"],
]

const invisibles: List<Text> = ["", "\u{200b}", "\u{ad}", "\u{fe0f}", "\u{3164}", "\u{e0041}"]

type Letter = Int where 0 <= it < letters.size
type Invisible = Int where 0 <= it < invisibles.size
data Style { spellings: [u8; 3], before_each: [Invisible; 3], is_padded: Bool, at_ends: Invisible }

fn Style.spell(self, word: [Letter; 3]) -> Name {
  spelled = List.filled_by(3, at => {
    spellings = letters[word[at]]
    invisibles[@before_each[at]] + spellings[@spellings[at] % spellings.size]
  })

  (space, end) = (if @is_padded { " " } else { "" }, invisibles[@at_ends])
  "{end}{space}{spelled.join("")}{space}{end}"
}

test "two names are one surfer's just if they have the same letters, however those are spelled" (
  word: [Letter; 3],
  one: Style,
  other: Style,
) {
  for at in 0..3 {
    for letter in 0..letters.size {
      var changed = word
      changed[at] = letter
      expect is_repeated(one.spell(word), other.spell(changed)) == (changed == word)
    }
  }
}

test "no character's capital makes another name, and nor does any default-ignorable one" {
  for code in 0..=0x10ffff {
    c = Char.of(u32(code)) else continue
    if unicode.is_default_ignorable(c) { expect is_repeated("K{c}ai", "Kai") }
    if unicode.upper_char(c) != c { expect is_repeated("K{c}", unicode.upper("K{c}")) }
  }
}
