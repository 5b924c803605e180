// Reads a language's rules. README.md describes the format.

import unicode

import ./alphabet
import ./change_lists { ChangeList, ChangeLists, Entry, Reach }
import ./digit_marks { MarkRule }
import ./exceptions { Exception }
import ./grammar { Choice, Grammar }
import ./numbers { Fraction, Notation }
import ./passages
import ./rules { Citation, Condition, Piece, Rule }
import ./sounds { Side, Sound }
import ./speech { Speech }
import ./template
import ./tidying

pub type RulesProblem =
  // The line isn't in this shape.
  | expected(Text)
  | defined_twice(Text)
  | not_small_letters(Text)
  | unknown_class(Text)
  | unknown_letter(Text)
  | cannot_echo(Text)
  | misplaced_list(Text)
  | rule_outside_choice
  | rule_after_else

pub data RulesError { line: Int, problem: RulesProblem }

RulesError is Shown {
  fn text(self) -> Text {
    reason = match @problem {
      :expected(shape) => "expected {shape}"
      :defined_twice(name) => "\"{name}\" is already defined"
      :not_small_letters(sound) => "a sound is written in small letters, and \"{sound}\" isn't"
      :unknown_class(name) => "no class or sound above is called \"{name}\""
      :unknown_letter(letter) => "no class above has \"{letter}\""
      :cannot_echo(name) => "\"{name}\" isn't a choice above, on this side, with no echo of its own"
      :misplaced_list(name) => "the list \"{name}\" can only begin a suffix that isn't echoed"
      :rule_outside_choice => "a rule goes under a `before` or an `after` line"
      :rule_after_else => "no rule is tried after `else`"
    }

    "line {@line} of the rules: {reason}"
  }
}

type Reader {
  speech: Speech = Speech {},
  grammar: Grammar = Grammar {},
  lists: ChangeLists = Map(),
  mark_rule: MarkRule? = none,
  classes: Map<Text, List<Sound>> = Map(),
  // The choice that the next rule belongs to.
  open_choice: Text? = none,
}

pub fn parse(source: Str) -> (Speech, Grammar, ChangeLists, MarkRule?) fails RulesError {
  var reader = Reader {}
  for index, line in source.trim_prefix("\u{feff}").lines() {
    reader.read_line(unicode.trim(line), index + 1) catch problem {
      fail RulesError { line: index + 1, problem }
    }
  }

  (reader.speech, reader.grammar, reader.lists, reader.mark_rule)
}

fn Reader.read_line(edit self, line: Str, line_number: Int) fails RulesProblem {
  if line.is_empty() or line.starts_with("#") { return }
  if line.cut_text("->") is (test, some(form)) { return @add_rule(test, form, line, line_number) }

  @open_choice = none
  decomposed = unicode.nfd(line)
  words = decomposed.words().list()
  match words {
    ["class", name, "=", _, ..] => @add_class(name, words[3..])
    ["class", ..] => fail :expected("class NAME = SOUND SOUND ...")
    ["capital", capital, "=", small] if alphabet.letters(capital).size == 1 => {
      @speech.alphabet.add_capital(capital, small)
    }
    ["capital", ..] => fail :expected("capital LETTER = LETTER")
    ["say", ..] => @add_exception(words[1..])
    ["number", digits, "=", ..] => @add_number(digits, words[3..])
    ["number", ..] => fail :expected("number DIGITS = RESPELLING")
    ["decimal", "." | ",", "digits" | "whole"] => {
      if @speech.numbers.notation is not none { fail :defined_twice("decimal") }
      fraction: Fraction = if words[2] == "digits" { :digits } else { :whole }
      @speech.numbers.notation = if words[1] == "." {
        Notation { decimal_separator: '.', group_separator: ',', fraction }
      } else {
        Notation { decimal_separator: ',', group_separator: '.', fraction }
      }
    }
    ["decimal", ..] => fail :expected("`decimal`, then `.` or `,`, and then `digits` or `whole`")
    ["years", "in", "pairs"] => @speech.numbers.has_paired_years = true
    ["letter", letter, "=", ..] if alphabet.letters(letter).size == 1 => {
      small = @speech.alphabet.lower(letter)
      if @speech.initials.names.has(small) { fail :defined_twice(unicode.nfc(letter)) }
      @speech.initials.names[small] = @respellings(words[3..])
    }
    ["letter", ..] => fail :expected("letter LETTER = RESPELLING")
    ["words", "need", _, ..] => for letter in words[2..] {
      if alphabet.letters(letter).size != 1 { fail :expected("words need LETTER LETTER ...") }
      @speech.initials.vowels.add(@speech.alphabet.lower(letter))
    }
    ["digits", "need", mark] if digit_marks.is_allowed(mark) => {
      if @mark_rule is not none { fail :defined_twice("digits need") }
      @mark_rule = MarkRule { mark, line: line_number, wording: line }
    }
    ["digits", ..] => fail :expected("`digits need`, and then one hyphen, apostrophe or colon")
    ["change", name, from, "=", to] => {
      @add_change(unicode.nfc(name), from, Entry { letters: to, line: line_number, wording: line })
    }
    ["change", ..] => fail :expected("change LIST WORD = WORD, or change LIST *ENDING = ENDING")
    ["before", name] => @open(name, :start)
    ["after", name] => @open(name, :end)
    ["before" | "after", ..] => fail :expected("one name after `before` or `after`")
    else => fail :expected("a definition, or a rule with ->")
  }
}

fn Reader.add_class(edit self, name: Str, members: [Str]) fails RulesProblem {
  if @classes.has(name) { fail :defined_twice(unicode.nfc(name)) }
  for sound in members {
    if not is_small_letters(sound) { fail :not_small_letters(unicode.nfc(sound)) }
    @speech.alphabet.add_sound(sound)
  }

  @classes[name] = members.map(sound => "{sound}")
}

fn is_small_letters(text: Str) -> Bool {
  not text.is_empty()
    and text.char_list().all(alphabet.is_in_word)
    and unicode.lower_simple(text) == text
}

fn Reader.add_change(edit self, name: Str, from: Str, take entry: Entry) fails RulesProblem {
  if @grammar.choices.has(name) { fail :defined_twice(name) }
  reach: Reach = if from.starts_with("*") { :ending } else { :whole_word }
  letters = from.trim_prefix("*")
  if not is_small_letters(letters) or not is_small_letters(entry.letters) {
    fail :expected("small letters on both sides of the =")
  }

  edit list = @lists.get_or_insert(name, ChangeList.new())
  if not list.add(reach, letters, entry) { fail :defined_twice(unicode.nfc(from)) }
}

fn Reader.add_exception(edit self, words: [Str]) fails RulesProblem {
  shape = RulesProblem.expected("say TEXT = RESPELLING")
  equals = words.find_last_where(word => word == "=") else fail shape
  key = tidying.tidy(passages.without_idle_decoration(words[..equals].join(" ")))
  if key.is_empty() { fail shape }
  exception = Exception {
    written: unicode.nfc(key),
    respellings: @respellings(words[equals + 1..]),
  }

  is_new = if as_stem(key) is some((stem, side)) {
    @speech.exceptions.add_stem(@speech.alphabet, stem, side, exception)
  } else {
    @speech.exceptions.add_phrase(key, exception)
  }

  if not is_new { fail :defined_twice(unicode.nfc(key)) }
}

fn Reader.add_number(edit self, digits: Str, name: [Str]) fails RulesProblem {
  number = digits.to_int() else fail :expected("a whole number of at most 18 digits")
  if number < 0 { fail :expected("a number with no sign") }
  if @speech.numbers.names.has(number) { fail :defined_twice(digits) }
  @speech.numbers.names[number] = @respellings(name)
}

// "hour*" is the start of a word, and "*ville" is the end of one.
fn as_stem(key: Str) -> (Str, Side)? {
  (stem, side) = if key.strip_suffix("*") is some(start) {
    (start, Side.start)
  } else {
    (try key.strip_prefix("*"), Side.end)
  }

  if not stem.is_empty() and stem.char_list().all(alphabet.is_in_word) {
    (stem, side)
  } else {
    none
  }
}

// Reads "erb / herb", or "?" for no way at all.
fn Reader.respellings(self, words: [Str]) -> List<Text> fails RulesProblem {
  if words is ["?"] { return [] }
  var ways = List<Text>()
  for way in words.split_where(word => word == "/") {
    if way.is_empty() {
      fail :expected("a respelling on each side of a /, and after the =")
    }

    for word in way {
      small = @speech.alphabet.lower(tidying.tidy(word).replace("-", ""))
      if @speech.alphabet.sound_out(small, :start).gap is some(:unknown_sound(letter)) {
        fail :unknown_letter(letter)
      }
    }

    ways.push(way.join(" "))
  }

  ways
}

fn Reader.open(edit self, decomposed_name: Str, side: Side) fails RulesProblem {
  name = unicode.nfc(decomposed_name)
  if @grammar.choices.has(name) or @lists.has(name) { fail :defined_twice(name) }
  @grammar.choices[name] = Choice { side, rules: [] }
  @open_choice = name
}

fn Reader.add_rule(edit self, test: Str, form: Str, wording: Str, line: Int) fails RulesProblem {
  name = @open_choice else fail :rule_outside_choice
  choice = @grammar.choices.get(name) else panic("an open choice is in the grammar")
  if choice.rules.last() is some(last) and last.conditions.is_empty() { fail :rule_after_else }
  conditions = @conditions(unicode.nfd(test), choice.side)
  (list, pieces) = @form(unicode.trim(form), name, choice.side)
  rule = Rule { conditions, form: pieces, citation: Citation { line, choice: name, wording }, list }
  edit open = @grammar.choices.get(name) else panic("an open choice is in the grammar")
  open.rules.push(rule)
}

// A sound stands for the class that holds only itself.
fn Reader.class(self, name: Str) -> List<Sound> fails RulesProblem {
  if @classes.get(name) is some(class) { return class }
  if @speech.alphabet.has(name) { [name] } else { fail :unknown_class(unicode.nfc(name)) }
}

fn Reader.conditions(self, test: Str, side: Side) -> List<Condition> fails RulesProblem {
  var conditions = List<Condition>()
  words = test.words().list()
  if words is ["else"] { return conditions }
  for clause in words.split_where(word => word == "and") {
    match (side, clause) {
      (:start, ["starts", "with", _, ..]) | (:end, ["ends", "with", _, ..]) => {
        var names = copy clause[2..]
        if side is :end { names.reverse() }
        for distance, name in names { conditions.push(:at(distance, @class(name))) }
      }
      (:start, ["first", among, "is", name]) | (:end, ["last", among, "is", name]) => {
        conditions.push(:nearest(@class(among), @class(name)))
      }
      (:start, _) => fail :expected("`starts with CLASS ...`, `first CLASS is CLASS` or `else`")
      (:end, _) => fail :expected("`ends with CLASS ...`, `last CLASS is CLASS` or `else`")
    }
  }

  conditions
}

// Returns the list that a form begins with, and then its other pieces.
fn Reader.form(self, written: Str, owner: Str, side: Side) -> (Text?, List<Piece>?)
    fails RulesProblem {
  if written == "?" { return (none, none) }
  shape = RulesProblem.expected(`a form such as ler, l{A}r, "le " or ""`)
  form = if written.strip_prefix("\"") is some(opened) {
    opened.strip_suffix("\"") else fail shape
  } else {
    // A form with a space needs quotes, so that a stray comment isn't put into somebody's text.
    if written.words().count() != 1 { fail shape }
    written
  }

  var list: Text? = none, pieces = List<Piece>()
  for placed in (template.parse(form) catch _ { fail shape }) {
    match placed.part {
      :words(letters) => pieces.push(:letters(letters))
      :value(bare_name, has_tilde) => {
        // A form has no values, so a ~ is just part of a name.
        name = unicode.nfc(bare_name) + if has_tilde { "~" } else { "" }
        if @lists.has(name) {
          if placed.at > 0 or side is :start { fail :misplaced_list(name) }
          list = name
        } else {
          @check_echo(name, owner, side)
          pieces.push(:echo(name))
        }
      }
      :choice(_, _) => fail shape
    }
  }

  (list, pieces)
}

// Echoes don't nest, or a few lines of rules could ask for a form of any length.
fn Reader.check_echo(self, name: Str, owner: Str, side: Side) fails RulesProblem {
  choice = @grammar.choices.get(name) else fail :cannot_echo(name)
  if name == owner or choice.side != side or choice.rules.any(has_echo) { fail :cannot_echo(name) }
  for rule in choice.rules {
    if rule.list is some(list) { fail :misplaced_list(list) }
  }
}

fn has_echo(rule: Rule) -> Bool {
  rule.form is some(pieces) and pieces.any(piece => piece is :echo(_))
}
