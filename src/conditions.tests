fn whole(word: Str) -> Reading { Reading { sounds: word.char_list().map(c => "{c}") } }

fn partial(word: Str) -> Reading { Reading { ..whole(word), gap: :unknown_sound("?") } }

fn harmony() -> List<Guard> {
  back = Condition.nearest(["a", "e"], ["a"])
  front = Condition.nearest(["a", "e"], ["e"])
  [
    Guard { conditions: [back, :at(0, ["a", "e"])] },
    Guard { conditions: [back] },
    Guard { conditions: [front] },
  ]
}

test "the first rule whose conditions all hold is chosen" {
  expect first_fit(harmony(), whole("eta")) == :fits(0)
  expect first_fit(harmony(), whole("etat")) == :fits(1)
  expect first_fit(harmony(), whole("atett")) == :fits(2)
  expect first_fit(harmony(), whole("tt")) == :none_fits
}

test "a gap matters only if a rule reaches it" {
  expect first_fit(harmony(), partial("at")) == :fits(1)
  expect first_fit(harmony(), partial("tt")) == :cannot_tell
}

test "a catch-all doesn't win over a rule that might fit" {
  guards = [Guard { conditions: [:at(1, ["s"])] }, Guard { conditions: [] }]
  expect first_fit(guards, whole("t")) == :fits(1)
  expect first_fit(guards, partial("t")) == :cannot_tell
}
