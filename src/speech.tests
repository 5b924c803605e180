fn shown(readings: [Reading], side: Side) -> Text {
  readings.map(reading => reading.spelled(side)).join(" / ")
}

fn speech() -> Speech {
  var made = Speech {}
  for sound in "a b c d e f g h i j k l m n o p q r s t u v w x y z".words() {
    made.alphabet.add_sound(sound)
  }

  made
}

fn edges(text: Str) -> (Text, Text) {
  (shown(speech().hear(text, :start), :start), shown(speech().hear(text, :end), :end))
}

expect edges("Old Town") == ("old", "town")
expect edges("half-hour") == ("half", "hour")
expect edges("O’Brien's") == ("obriens", "obriens")
expect edges("\u{2068}ap\u{ad}ple\u{2069}") == ("apple", "apple")
expect edges("naïve") == ("na…", "…ve")
expect edges("@home+") == ("…", "…")
expect edges(".net.") == ("…", "net")
expect speech().hear(each("", " ", "“”"), each(Side.all)) == [Reading { gap: :no_sound }]

test "quotation marks are looked past" {
  quoted = each(`"up"`, "'up'", "“‘up’”", "„up“", "« up »", "»up«", "「up」", "(up)", "“¡up!”")
  expect edges(quoted) == ("up", "up")
}

test "a pronunciation replaces the spelling, even if it can't be read" {
  value = Value { name: "", text: "hour", pronunciation: "Ow-er glass" }
  expect shown(speech().hear_value(value, :start), :start) == "ower"
  expect shown(speech().hear_value(value, :end), :end) == "glass"
  unreadable = Value { ..value, pronunciation: each("", "ö", "5") }
  expect shown(speech().hear_value(unreadable, :start), :start) == "…"
}
