const classes = "class vowel = a e\r\n# A comment -> here\r\nclass other = s t\r\n"
const changes = "change s *p = b\nchange s *k = g\n"

fn only_rule(choice: Str) -> Rule {
  (_, grammar, _, _) = parse("{classes}{changes}after A\nelse -> a\n{choice}")
  (grammar.choices.get("x") else panic("x is defined")).rules[0]
}

test "a rule keeps its line and its own words" {
  expect only_rule("after x\n  ends with s vowel and last vowel is a -> t\{A}") == Rule {
    conditions: [:at(0, ["a", "e"]), :at(1, ["s"]), :nearest(["a", "e"], ["a"])],
    form: [:letters("t"), :echo("A")],
    citation: Citation {
      line: 9,
      choice: "x",
      wording: `ends with s vowel and last vowel is a -> t{A}`,
    },
  }
}

expect only_rule("before x\nstarts with s t -> lo").conditions == [:at(0, ["s"]), :at(1, ["t"])]
expect only_rule("before x\nelse -> \"le \"").form == [:letters("le ")]
expect only_rule("before x\nelse -> \"\"").form is some([])
expect only_rule("before x\nelse -> ?").form is none

fn refusal(lines: Str) -> RulesProblem {
  _ = parse(classes + lines) catch e {
    expect e.line == 3 + lines.lines().size
    return e.problem
  }

  panic("the rules were accepted")
}

test "a mistake is refused at its line" {
  expect refusal("class vowel = o") == :defined_twice("vowel")
  expect refusal("after x\nbefore x") == :defined_twice("x")
  expect refusal("class big = É") == :not_small_letters("É")
  expect refusal("class list = a, b") == :not_small_letters("a,")
  expect refusal("after x\nends with vowle -> a") == :unknown_class("vowle")
  expect refusal("after x\nclass more = o\nelse -> a") == :rule_outside_choice
  expect refusal("after x\nelse -> a\nends with s -> e") == :rule_after_else
}

test "a line in the wrong shape is refused" {
  expect refusal(each("class x =", "capital AB = a", "after", "hello")) is :expected(_)
  rule = each("starts with s -> a", "-> a", "ends with s and -> a", "else ->", "else -> a # b")
  expect refusal("after x\n{rule}") is :expected(_)
}

test "an echo names a plain choice above it, on the same side" {
  above = each("", "before A\n", "after B\nelse -> a\nafter A\nelse -> \{B}\n")
  expect refusal("{above}after x\nelse -> \{A}") == :cannot_echo("A")
  expect refusal("after A\nelse -> \{A}") == :cannot_echo("A")
}

test "an exception is checked" {
  expect refusal("say x = a\nsay x = e") == :defined_twice("x")
  expect refusal("say x* = a\nsay X* = e") == :defined_twice("X*")
  expect refusal("say x = as / eqt") == :unknown_letter("q")
  expect refusal(each("say x", "say = a", "say x =", "say x = a /")) is :expected(_)
}

test "a number's name and notation are checked" {
  expect refusal("number 1 = a\nnumber 01 = e") == :defined_twice("01")
  expect refusal("decimal . whole\ndecimal , whole") == :defined_twice("decimal")
  expect refusal(each("number x = a", "number -1 = a", "number 1", "decimal ; whole"))
    is :expected(_)
}

test "a letter's name is checked" {
  expect refusal("letter s = es\nletter S = se") == :defined_twice("S")
  expect refusal(each("letter st = es", "words need", "words need vowel")) is :expected(_)
}

test "a change is checked" {
  expect refusal(changes + "change s *p = v") == :defined_twice("*p")
  expect refusal("change s é = e\nchange s e\u{301} = a") == :defined_twice("é")
  sides = each("*P = B", "*t = D", "*t", "*t =", "* = d", "**t = d", "t* = d", "*t = *d", "a t = d")
  expect refusal(changes + "change s {sides}") is :expected(_)
  expect parse(changes + "change s p = v\nchange t *p = v") succeeds
}

test "a list and a choice can't have one name" {
  expect refusal(changes + each("after s", "before s")) == :defined_twice("s")
  expect refusal("after é\nchange e\u{301} *p = b") == :defined_twice("é")
}

test "a suffix's form may begin with a list" {
  rule = only_rule("after x\nelse -> \{s}t\{A}")
  expect rule.list == "s" and rule.form == [:letters("t"), :echo("A")]
  expect only_rule("after x\nelse -> \{s}") is Rule { list: some("s"), form: some([]), .. }
}

test "a list is refused anywhere else" {
  lines = each(
    "after x\nelse -> a\{s}",
    "after x\nelse -> \{s}\{s}",
    "after A\nelse -> a\nafter x\nelse -> \{A}\{s}",
    "before x\nelse -> \{s}a",
    "after e\nelse -> \{s}a\nafter x\nelse -> \{e}",
    "after e\nends with t -> t\nelse -> \{s}a\nafter x\nelse -> \{s}\{e}",
  )

  expect refusal(changes + lines) == :misplaced_list("s")
}

test "a ~ in a form is part of a name" {
  expect refusal(changes + "after x\nelse -> \{s~}") == :cannot_echo("s~")
  expect only_rule("after B~\nafter x\nelse -> \{B~}").form == [:echo("B~")]
}

test "digits may need a hyphen, an apostrophe or a colon" {
  mark = each("-", "\u{2010}", "\u{2011}", "'", "’", ":")
  wording = "digits  need {mark}"
  expect parse("{classes} {wording} ").3 == MarkRule { mark, line: 4, wording }
  expect parse(classes).3 is none
}

test "any other mark is refused, and so is a second line" {
  rest = each("", " x", " - '", " --", " –", " ‘", " .", " \"-\"", " - # a hyphen")
  expect refusal("digits need{rest}") is :expected(_)
  expect refusal("digits need -\ndigits need {each("-", ":")}") == :defined_twice("digits need")
}
