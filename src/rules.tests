fn whole(word: Str) -> Reading { Reading { sounds: word.char_list().map(c => "{c}") } }

fn partial(word: Str) -> Reading { Reading { ..whole(word), gap: :unknown_sound("?") } }

fn rule(conditions: [Condition]) -> Rule {
  Rule { conditions, form: none, citation: Citation { line: 1, choice: "", wording: "" } }
}

fn harmony() -> List<Rule> {
  back = Condition.nearest(["a", "e"], ["a"])
  front = Condition.nearest(["a", "e"], ["e"])
  [rule([back, :at(0, ["a", "e"])]), rule([back]), rule([front])]
}

test "the first rule whose conditions all hold is chosen" {
  expect first_fit(harmony(), whole("eta")) == :fits(0)
  expect first_fit(harmony(), whole("etat")) == :fits(1)
  expect first_fit(harmony(), whole("atett")) == :fits(2)
  expect first_fit(harmony(), whole("tt")) == :none_fits
}

test "a gap matters only if a rule reaches it" {
  expect first_fit(harmony(), partial("at")) == :fits(1)
  expect first_fit(harmony(), partial("tt")) == :cannot_tell
}

test "a catch-all doesn't win over a rule that might fit" {
  rules = [rule([:at(1, ["s"])]), rule([])]
  expect first_fit(rules, whole("t")) == :fits(1)
  expect first_fit(rules, partial("t")) == :cannot_tell
}
