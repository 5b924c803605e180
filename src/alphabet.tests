fn alphabet(sounds: Str) -> Alphabet {
  var made = Alphabet.new()
  for sound in sounds.words() { made.add_sound(unicode.nfd(sound)) }
  made
}

test "the longest sound wins, and the one nearest to the side comes last" {
  hungarian = alphabet("a s z sz")
  expect hungarian.sound_out("assz", :end) == Reading { sounds: ["a", "s", "sz"] }
  expect hungarian.sound_out("sza", :start) == Reading { sounds: ["a", "sz"] }
}

test "a reading stops at the nearest letter that has no sound" {
  small = alphabet("a b")
  expect small.sound_out("abxaqba", :start)
    == Reading { sounds: ["b", "a"], gap: :unknown_sound("x") }

  expect small.sound_out("axaqba", :end) == Reading { sounds: ["b", "a"], gap: :unknown_sound("q") }
}

test "an accent makes another letter, unless it's a sound itself" {
  expect alphabet("e").sound_out("e\u{301}", :start) == Reading { gap: :unknown_sound("é") }
  expect alphabet("e é").sound_out("e\u{301}", :end).sounds == ["e\u{301}"]
  expect alphabet("क ि").sound_out("कि", :end).sounds == ["क", "ि"]
}

test "a language can have its own capitals" {
  var turkish = Alphabet.new()
  turkish.add_capital("I", "ı")
  turkish.add_capital(unicode.nfd("İ"), "i")
  expect turkish.lower(unicode.nfd("IĞDIR İzmir")) == unicode.nfd("ığdır izmir")
}
