// What a choice's rules mean for a word whose sounds are all known. Only claims use this. It has no
// notion of doubt, so to agree with it for every way to fill a gap is to depend on none of them.

import ./alphabet { Alphabet }
import ./grammar { Choice, Grammar, Reason }
import ./rules { Citation, Piece, Sounds, could_be, fits }
import ./sounds { Reading, Side, Sound }

// A language, and what a form's own letters turn out to be if they're in no class.
pub spec data World { grammar: Grammar, alphabet: Alphabet, unknown: [Sound] }

// A form, each rule that was used to make it, and the word with that form added.
pub spec data Built {
  form: [u8],
  citations: [Citation],
  word: [Sound],
  // Whether each of the form's letters is in a class.
  is_known: Bool,
}

pub spec fn nothing_added(citation: Citation, word: [Sound]) -> Built {
  Built { form: [], citations: [citation], word, is_known: true }
}

// What a choice has to report for a word, given each way to say that word.
pub spec fn is_right(
  grammar: Grammar,
  alphabet: Alphabet,
  choice: Choice,
  word: [Reading],
  form: Str,
  reason: Reason,
) -> Bool {
  match reason {
    // Every way takes this form whatever its gap holds, by just the rules that are cited.
    :rules(cited) => word.size > 0
      and every reading in word { always_takes(grammar, alphabet, choice, reading, form) }
      and every citation: Citation {
        cited.has(citation) == any reading in word {
          as_heard(grammar, alphabet, choice, reading) is some(heard)
            and heard.citations.has(citation)
        }
      }

    // There's no doubt if all the sounds are known, and every way takes the same form.
    :doubt(_) => word.size == 0 or any reading in word {
      meant = as_heard(grammar, alphabet, choice, reading)
      reading.gap is not none
        or not is_known_form(meant)
        or meant?.form != as_heard(grammar, alphabet, choice, word[0])?.form
    }
  }
}

pub spec fn always_takes(
  grammar: Grammar,
  alphabet: Alphabet,
  choice: Choice,
  reading: Reading,
  form: Str,
) -> Bool {
  as_heard(grammar, alphabet, choice, reading) is some(heard)
    and every word: Sounds, unknown: Sounds {
      if could_be(reading, word.all) {
        built(World { grammar, alphabet, unknown: unknown.all }, choice, word.all, false)
            is some(whole)
          and whole.form == form.bytes
          and whole.citations == heard.citations
      }
    }
}

// What the rules give if each unknown sound is silent.
pub spec fn as_heard(
  grammar: Grammar,
  alphabet: Alphabet,
  choice: Choice,
  reading: Reading,
) -> Built? {
  built(World { grammar, alphabet, unknown: [] }, choice, reading.sounds, false)
}

// Follows the first rule that fits. It's none if no rule does, or if that rule has no form.
pub spec fn built(world: World, choice: Choice, word: [Sound], is_echo: Bool) -> Built? {
  decreases (if is_echo { 0 } else { 1 }, 2, 0)

  rule = try choice.rules.first_where(each_rule => fits(each_rule, word))
  pieces = try rule.form
  outward = if choice.side is :end { pieces[..] } else { pieces.reversed() }
  with_pieces(world, choice.side, nothing_added(rule.citation, word), outward, is_echo)
}

// Adds a form's pieces, going outward from the word.
pub spec fn with_pieces(
  world: World,
  side: Side,
  start: Built,
  pieces: [Piece],
  is_echo: Bool,
) -> Built? {
  decreases (if is_echo { 0 } else { 1 }, 1, pieces.size)

  last = pieces.last() else return start
  inner = try with_pieces(world, side, start, pieces[..pieces.size - 1], is_echo)
  added = try built_piece(world, side, last, inner.word, is_echo)
  Built {
    form: if side is :end { inner.form + added.form } else { added.form + inner.form },
    citations: inner.citations + added.citations,
    word: added.word,
    is_known: inner.is_known and added.is_known,
  }
}

pub spec fn built_piece(
  world: World,
  side: Side,
  piece: Piece,
  word: [Sound],
  is_echo: Bool,
) -> Built? {
  decreases (if is_echo { 0 } else { 1 }, 0, 0)

  match piece {
    :letters(letters) => {
      heard = try sounds_of(world.alphabet, letters, side)
      is_known = heard.gap is none
      hidden = if is_known { [] } else { world.unknown }
      Built { form: letters.bytes, citations: [], word: word + hidden + heard.sounds, is_known }
    }
    :echo(name) => if is_echo {
      none
    } else {
      built(world, try world.grammar.choices.get(name), word, true)
    }
  }
}

pub spec fn is_known_form(meant: Built?) -> Bool { meant is some(whole) and whole.is_known }

pub proof fn known_form_has_known_pieces(
  world: World,
  side: Side,
  start: Built,
  pieces: [Piece],
  is_echo: Bool,
  count: Int,
) {
  require 0 <= count <= pieces.size

  claim if is_known_form(with_pieces(world, side, start, pieces, is_echo)) {
    is_known_form(with_pieces(world, side, start, pieces[..count], is_echo))
  }

  if count < pieces.size {
    known_form_has_known_pieces(world, side, start, pieces[..pieces.size - 1], is_echo, count)
  }
}

// It's optional, since a spec can't suppose that code returns.
pub fn sounds_of(alphabet: Alphabet, letters: Str, side: Side) -> Reading? {
  alphabet.sound_out_letters(letters, side)
}
