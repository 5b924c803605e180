import ./rules { Condition, Piece, Rule }

fn rule(line: Int, conditions: [Condition], take form: List<Piece>?) -> Rule {
  Rule { conditions, form, citation: Citation { line, choice: "", wording: "" } }
}

// The vowel echoes the nearest a or e, and can't be told from an o.
fn decide(side: Side, take form: List<Piece>, words: [Str]) -> Decision {
  var alphabet = Alphabet.new(), grammar = Grammar {}
  for sound in "a e o l r".words() { alphabet.add_sound(sound) }
  vowels: List<Text> = ["a", "e", "o"]
  grammar.choices["A"] = Choice {
    side,
    rules: [
      rule(1, [:nearest(vowels, ["a"])], [:letters("a")]),
      rule(2, [:nearest(vowels, ["e"])], [:letters("e")]),
      rule(3, [:nearest(vowels, ["o"])], none),
    ],
  }

  word = words.map(spelling => alphabet.sound_out(spelling, side))
  grammar.decide(alphabet, Choice { side, rules: [rule(4, [], form)] }, word, "neutral")
}

fn plural(words: [Str]) -> Decision {
  decide(:end, [:letters("l"), :echo("A"), :letters("r")], words)
}

test "a form echoes a vowel, cites both rules and becomes part of the word" {
  decision = plural(["el"])
  expect decision.form == "ler"
  expect decision.reason is :rules(cited) and cited.map(citation => citation.line) == [4, 2]
  expect decision.word == [Reading { sounds: ["e", "l", "l", "e", "r"] }]
}

test "an echo hears the pieces between it and the word" {
  expect decide(:end, [:echo("A"), :letters("a"), :echo("A")], ["el"]).form == "eaa"
  expect decide(:start, [:echo("A"), :letters("a"), :echo("A")], ["el"]).form == "aae"
}

test "readings have to agree" {
  expect plural(["el", "ale"]).form == "ler"
  expect plural(["el", "al"]).reason == :doubt(:readings_disagree(["ler", "lar"]))
}

test "each doubt gives the neutral form" {
  expect plural([]).reason == :doubt(:no_sound)
  expect plural(["el", "ax"]).reason == :doubt(:unknown_sound("x"))
  expect plural(["r"]).reason == :doubt(:no_rule_fits)
  expect plural(["ol"]).reason == :doubt(:rule_is_unsure(3))
  expect plural([each("ax", "r", "ol")]).form == "neutral"
}
