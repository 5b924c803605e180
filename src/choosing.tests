import sim

import ./filling
import ./names
import ./rule_file
import ./template
import ../samples

const with_article = rule_file.parse(samples.turkish + "before a\nstarts with vowel -> an")

// What each of a side's choices hears if no piece is skipped, keyed by its place in the template.
fn hear_every_piece(parts: [Placed], pieces: [Piece], side: Side) -> Map<Int, (Text?, List<Text>)> {
  (its_speech, its_grammar, _, _) = with_article
  var context = Context.new(), heard = Map<Int, (Text?, List<Text>)>()
  for step, piece in pieces {
    match piece {
      :words(words) => context.pass_words(its_speech, words, pieces[..step], side)
      :value(value, _) => context.pass_value(its_speech, value, pieces[..step], side)
      :choice(index) => {
        :choice(name, _) = parts[index].part else panic("it's a choice")
        choice = its_grammar.choices[name]
        if choice.side == side {
          heard[index] = (context.value(), context.ways().map(way => way.spelled(side)))
          context.pass_form(
            its_grammar.decide(its_speech.alphabet, choice, context.ways(), "").word
          )
        } else {
          context.forget_word()
        }
      }
    }
  }

  heard
}

test "skipping pieces changes nothing that a choice hears" (length: u8) {
  own_words = "( ( ) ) . 1 $ - , m ev \u{200d}".words().list() + [" "]
  slots = `{w} {w} {x} {x} {y} {z} {dative|} {a|}`.words().list()
  values = [
    speech.Value { name: "w", text: "" },
    speech.Value { name: "x", text: sim.one_of([".", " ", "“”", ".\u{200d}"]) },
    speech.Value { name: "y", text: sim.one_of(["okul", "6", "$", "x", "(ev)", "(ev) (6)"]) },
    speech.Value { name: "z", text: "5", pronunciation: sim.one_of(["beş", ""]) },
  ]

  (its_speech, its_grammar, lists, mark_rule) = with_article
  for _ in 0..20 {
    pattern =
      List.filled_by(length % 12, _ => "{sim.one_of(sim.one_of([own_words, slots]))}").join("")
    parts = template.parse(`{a|}` + pattern + sim.one_of(["", "(6)"]) + `{dative|}`)
    stretches = passages.split(parts, values.map(passages.audible), names.places_of(values))
    [pieces] = passages.as_heard(stretches) else panic("it has no markup")
    var expected = hear_every_piece(parts, pieces, :end)
    for index, heard in hear_every_piece(parts, pieces.reversed(), :start) {
      expected[index] = heard
    }

    reported = filling.fill(its_speech, its_grammar, lists, mark_rule, parts, values).choices
    expect reported.map(chosen => (chosen.value, chosen.heard.map(way => way.sounds)))
      == expected.keys().sorted().map(index => expected[index])
  }
}
