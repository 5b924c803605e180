// Text that's put together from several values and the template's own signs.

import endings { Language }

import ./helpers { article, dative, english, fill_xyz, hungarian, object, text_and_names, turkish }
import ../samples

test "a price in pieces is heard whole" {
  expect dative(`{x}{y}`, ["$", "6"]) == "$6'a | y"
  expect dative(`{x}{y}`, ["₺", "50"]) == "₺50'ya | y"
  expect text_and_names(english, `{a|a(n)} {x}{y} fee`, ["$", "8"]) == "an $8 fee | x"
  expect dative(`₺<b>{x}</b>`, ["50"]) == "₺<b>50</b>'ya | x"
  expect dative(`₺{x},{y}`, ["50", "25"]) == "₺50,25'ya | y"
}

test "a currency sign is said after a pronounced amount" {
  expect dative(`₺{x}`, ["50=elli"]) == "₺50'ya | x"
  expect dative(`{x} {y}`, ["₺", "50=elli"]) == "₺ 50'ya | y"
  expect text_and_names(english, `{a|a(n)} {x}{y} fee`, ["$", "5=eight"]) == "an $5 fee | x"
  expect text_and_names(english, `{a|a(n)} $ {x} fee`, ["5=eight"]) == "an $ 5 fee | x"
}

test "a price in the template's own words doesn't swallow the next number" {
  expect dative(`$5 3`, []) == "$5 3'e | -"
}

test "two values of letters are heard apart" {
  expect dative(`{x}{y}`, ["sa", "at"]) == "saat'a | y"
}

test "a number in pieces is still heard before its value's aside" {
  expect dative(`₺{x}`, ["50 (yarı)"]) == "₺50 (yarı)'ya | x"
  expect dative(`₺{x}`, ["50 (kedi)"]) == "₺50 (kedi)'(y)e | x?"
}

test "a suffix after the template's parentheses has to fit both words" {
  expect object(`{x}({y})`, ["김철수", "팀장"]) == "김철수(팀장)을(를) | y?"
  expect object(`{x}({y})`, ["파일", "1"]) == "파일(1)을 | y"
  expect object(`{x}({y})`, ["Google=구글", "1"]) == "Google(1)을 | y"
  expect object(`({x})`, ["2"]) == "(2)를 | x"
}

test "with no word before the parentheses, only the inside is heard" {
  expect object(each(`“({y})`, `{x}({y})`), ["", "2"]).ends_with("(2)를 | y")
}

test "the word before the parentheses may be behind a comma or an empty value" {
  expect object(`{x}{y}({z})`, ["김철수", "", "팀장"]) == "김철수(팀장)을(를) | z?"
  expect object(`{x}, ({y})`, ["파일", "1"]) == "파일, (1)을 | y"
}

test "an empty aside or an empty pronunciation is a doubt" {
  expect object(`{x}({y})`, ["파일", ""]) == "파일()을(를) | y?"
  expect object(`{x}({y})`, ["파일=", "1"]) == "파일(1)을(를) | y?"
}

test "the words around a parenthesis may be links or numbers in pieces" {
  expect object(`[{x}]({y})({z})`, ["파일", "/p/2", "1"]) == "[파일](/p/2)(1)을 | z"
  expect dative(`{x}.000 ({y})`, ["5", "ev"]) == "5.000 (ev)'e | y"
  expect dative(`{x} ({y}.000)`, ["ev", "5"]) == "ev (5.000)'e | y"
  expect dative(`{x} (1)`, ["ev"]) == "ev (1)'e | x"
}

test "parentheses are paired, and the word before a row of asides is heard too" {
  expect object(`{x}({y}({z}))`, ["김철수", "팀장", "1"]) == "김철수(팀장(1))을(를) | z?"
  expect object(`{x}({y})({z})`, ["김철수", "팀장", "1"]) == "김철수(팀장)(1)을(를) | z?"
  expect object(`{x} ({y}) {z})`, ["김철수", "2", "1"]) == "김철수 (2) 1)을 | z"
}

test "a chain goes on from both words" {
  expect text_and_names(turkish, `{x} ({y}){plural|?}{dative|?}`, ["okul", "kapı"])
    == "okul (kapı)lara | y y"
  expect text_and_names(turkish, `{x} ({y})m{dative|?}`, ["kedi", "kapı"]) == "kedi (kapı)m? | y?"
}

test "a suffix inside the parentheses hears just its own word" {
  expect text_and_names(turkish, `{x} ({y}{plural|?}){dative|?}`, ["ev", "kapı"])
    == "ev (kapılar)? | y y?"
  expect text_and_names(turkish, `{x}({plural|?}){dative|?}`, ["ev"]) == "ev(ler)e | x x"
}

test "suffixes in parentheses don't multiply a word's readings" {
  filled = fill_xyz(turkish, `{x}` + `({plural|?}){genitive|?}`.repeat(40), ["ev"])
  expect filled.choices.map(chosen => chosen.heard.size).max() == 41
}

test "a neutral form in an aside doesn't hide the word before that aside" {
  pattern = `{x}({y}{dative|?}ki)({z}){dative|?}`
  expect text_and_names(turkish, pattern, ["okul", "MÜN", "kedi"]) == "okul(MÜN?ki)(kedi)? | y? z?"
  expect text_and_names(turkish, pattern, ["anne", "MÜN", "kedi"]) == "anne(MÜN?ki)(kedi)ye | y? z"
}

test "letters after a suffix add to its word, even if that's the template's own" {
  expect text_and_names(turkish, `{x} TL'{its|?}n{locative|?}`, ["5"]) == "5 TL'sinde | - -"
  expect text_and_names(turkish, `{x}km'{its|?}n{dative|?}`, ["5"]) == "5km'sine | - -"
  expect text_and_names(turkish, `{x} okul{its|?}n{accusative|?}`, ["Ankara"])
    == "Ankara okulunu | - -"
}

test "a value's own parentheses are paired" {
  expect object(`{x}`, ["보고서 (복사본 (1))"]) == "보고서 (복사본 (1))을(를) | x?"
  expect object(`{x}`, ["보고서 (복사본 (2) 수정)"]) == "보고서 (복사본 (2) 수정)을(를) | x?"
  expect object(`{x}`, ["파일 (사과 (2) 수정)"]) == "파일 (사과 (2) 수정)을 | x"
}

test "a value that's all in parentheses is an aside to the word before it" {
  expect object(`{x}{y}`, ["보고서", " (1)"]) == "보고서 (1)을(를) | y?"
  expect object(`보고서 {x}`, ["(1)"]) == "보고서 (1)을(를) | x?"
  expect object(`{x} {y}`, ["파일", "(1)"]) == "파일 (1)을 | y"
  expect object(`{x}`, ["(2)"]) == "(2)를 | x"
}

test "a currency sign is said after the amount that it belongs to" {
  expect dative(`{x}`, ["₺-5"]) == "₺-5'ya | x"
  expect dative(`₺{x}`, ["-5"]) == "₺-5'ya | x"
  expect dative(`{x}`, ["₺,50"]) == "₺,50'ya | x"
  expect dative(`{x}`, ["50 ₺ 3"]) == "50 ₺ 3'e | x"
}

test "marks between a currency sign and its amount make no difference" {
  pattern = each(`₺**{x}**`, `₺“{x}”`, `**₺**{x}`, `₺[{x}](/p/6)`, `[₺](/p/6) _{x}_`, `₺ « {x} »`)
  expect dative(pattern, [each("50", "50=elli")]).ends_with("'ya | x")
  expect dative(`{x}`, [each("₺“50”", "“₺”50", "₺ « 50 »", "₺'50'")]).ends_with("'ya | x")
  expect text_and_names(english, `{a|a(n)} $**{x}** fee`, ["8"]) == "an $**8** fee | x"
}

test "a currency sign between two numbers keeps its own amount, whichever has marks" {
  expect dative(each(`“{x}” ₺ {y}`, `{x} **₺** {y}`, `{x} ₺ “{y}”`), ["50", "3"])
    .ends_with("'e | y")
  expect dative(each(`{x} “₺ {y}”`, `*{x}* *₺ {y}*`, `{x} ₺**{y}**`), ["50", "3"])
    .ends_with("'ya | y")
}

test "parentheses, brackets that aren't a link's and a value's emphasis stay in a price" {
  expect dative(`₺({x})`, ["50"]) == "₺(50)'(y)e | x?"
  expect dative(`{x}.[{y}]`, ["5", "000"]) == "5.[000]'a | y"
  expect dative(`{x}.000`, ["**5**"]) == "**5**.000'a | -"
}

test "an exception still matches a value whose marks make no difference" {
  language = Language.parse(samples.turkish + "say ₺“5” = beşlik\nsay Le « Monde » = lö mond")
  expect text_and_names(language, `{x}'{dative|?}`, ["₺“5”"]) == "₺“5”'e | x"
  expect text_and_names(language, `{x}'{dative|?}`, ["Le « Monde »"]) == "Le « Monde »'a | x"
}

test "a range of prices ends in its currency" {
  expect dative(`{x}`, [each("₺5-10", "₺5–10", "₺5\u{2011}10", "5₺–10")]).ends_with("10'ya | x")
  expect dative(`{x}`, ["$5-6"]) == "$5-6'a | x"
  expect dative(`₺{x}–{y}`, [each("5", "5=beş"), each("10", "10=on")]) == "₺5–10'ya | y"
  expect dative(`₺{x}-10`, [each("5", "5=beş")]) == "₺5-10'ya | x"
  expect dative(each(`₺**{x}**-**{y}**`, `₺“{x}”-“{y}”`), ["5", "10"]).ends_with("'ya | y")
  expect text_and_names(english, `{a|a(n)} {x} fee`, ["$8-10"]) == "an $8-10 fee | x"
  expect text_and_names(english, `{a|a(n)} ${x}-{y} fee`, ["8", "10=ten"]) == "an $8-10 fee | x"
}

test "a currency sign reaches no further than a range's second number" {
  expect dative(`{x}`, ["5-6"]) == "5-6'ya | x"
  expect dative(`{x}`, ["₺5 milyon"]) == "₺5 milyon'a | x"
  expect dative(`{x}`, [each("₺5 - 10", "₺5- 10", "₺5—10", "₺2-5-10")]).ends_with("10'a | x")
  expect dative(`₺{x} – {y}`, ["5", "10=on"]) == "₺5 – 10'a | y"
}

const with_metre = Language.parse(samples.turkish + "say m = metre")

test "small letters that touch a digit are heard as they are in one value" {
  expect dative(`{x}cm`, ["6"]) == "6cm'(y)e | x?"
  expect dative(`{x}kg`, ["6"]) == "6kg'a | -"
  expect dative(`{x}.000m`, ["6"]) == "6.000m'ye | x"
  expect text_and_names(with_metre, `{x}m'{dative|(y)e}`, ["6"]) == "6m'ye | -"
  expect text_and_names(english, `{a|a(n)} x{x}`, ["86"]) == "an x86 | x"
  expect text_and_names(english, `{a|a(n)} h{x}`, ["1"]) == "an h1 | x"
  expect object(`{x}개`, ["3"]) == "3개를 | x"
}

test "marks around a number don't part it from small letters" {
  pattern = each(`“{x}”cm`, `'{x}'cm`, `‘{x}’cm`, `« {x} »cm`, `**{x}**cm`, `[{x}](/p)cm`)
  expect dative(pattern, ["6"]).ends_with("cm'(y)e | x?")
  expect dative(`{x}cm`, ["‘6’"]) == "‘6’cm'(y)e | x?"
  expect text_and_names(english, `{a|a(n)} x'{x}'`, ["86"]) == "an x'86' | x"
}

test "an exception may have both the template's letters and a value's digits" {
  exceptions = "say mp3 = empetri\nsay mp30 = empetirti\nsay 4x4 = cip\nsay 3d = tridı"
  language = Language.parse(samples.turkish + exceptions)
  expect text_and_names(language, `mp{x}'{dative|?}`, ["3"]) == "mp3'ye | x"
  expect text_and_names(language, `{x}x{y}'{locative|?}`, ["4", "4"]) == "4x4'te | y"
  expect text_and_names(language, `{x}d'{dative|?}`, ["3"]) == "3d'ya | x"
  expect text_and_names(language, `{x}x4'{locative|?}`, ["4"]) == "4x4'te | -"
  expect text_and_names(language, `mp3{x}'{dative|?}`, ["0"]) == "mp30'ye | x"
  expect text_and_names(language, `{x}{y}'{dative|?}`, ["mp", "3"]) == "mp3'e | y"
}

test "letters beyond an apostrophe, a hyphen or a colon, or beside a pronunciation, are an affix" {
  expect text_and_names(turkish, `{x}'m{dative|(y)e}`, ["6"]) == "6'ma | x"
  pattern = each(`{x}’m`, `{x}-m`, `{x}:m`, `‘{x}’'m`, `**{x}**'m`)
  expect text_and_names(turkish, pattern + `{dative|(y)e}`, ["6"]).ends_with("ma | x")
  expect text_and_names(turkish, `5'{x}'m{dative|(y)e}`, ["000"]) == "5'000'm(y)e | x?"
  expect text_and_names(english, `{a|a(n)} l'‘{x}’`, ["8"]) == "a l'‘8’ | x"
  expect dative(`{x}cm`, ["6=altı"]) == "6cm'a | x"
  expect text_and_names(english, `{a|a(n)} x{x}`, ["86=eighty-six"]) == "a x86 | x"
}

test "small letters that touch a form are part of its word, even if they have an exception" {
  expect text_and_names(with_metre, `{x}{was|}m {too|de}`, ["hasta"]) == "hastaydım da | x x"
  expect text_and_names(with_metre, `{x}{was|}m, {too|de}`, ["hasta"]) == "hastaydım, da | x x"
  expect text_and_names(with_metre, `{x}{was|}'m {too|de}`, ["hasta"]) == "hastaydı'm da | x x"
  expect text_and_names(with_metre, `{x}{was|} m {too|de}`, ["hasta"]) == "hastaydı m de | x -"
}

test "any aside in a row may go unsaid" {
  expect object(`{x}`, ["보고서 (1) (3)"]) == "보고서 (1) (3)을(를) | x?"
  expect object(`{x}`, ["파일 (2) (1) (3)"]) == "파일 (2) (1) (3)을(를) | x?"
  expect object(`{x}`, ["파일 (사과 (1)) (3)"]) == "파일 (사과 (1)) (3)을(를) | x?"
  expect object(`{x}`, ["파일 (1) (3)"]) == "파일 (1) (3)을 | x"
  expect object(`{x}`, ["보고서 (2) 파일 (3)"]) == "보고서 (2) 파일 (3)을 | x"
  expect object(`{x} ({y}) ({z})`, ["보고서", "1", "3"]) == "보고서 (1) (3)을(를) | z?"
  expect object(`{x} ({y}), ({z})`, ["보고서", "1", "3"]) == "보고서 (1), (3)을(를) | z?"
  expect object(`{x} {y} ({z})`, ["보고서", "(1)", "3"]) == "보고서 (1) (3)을(를) | z?"
  expect object(`{x} {y}`, ["보고서", "(1) (3)"]) == "보고서 (1) (3)을(를) | y?"
}

test "a lone I, V or X before a full stop and a space may be a numeral" {
  expect article(`{x}`, ["V. kerület"]) == "a(z) V. kerület | x?"
  expect article(`{x}`, ["X. kerület"]) == "a(z) X. kerület | x?"
  expect article(`{x}. kerület`, ["V"]) == "a(z) V. kerület | x?"
  expect article(`{x} kerület`, ["I."]) == "a(z) I. kerület | x?"
  expect article(`**{x}**. kerület`, ["„V”"]) == "a(z) **„V”**. kerület | x?"
  expect article(`V. {x}`, ["kerület"]) == "a(z) V. kerület | -?"
}

test "any other letter or number before a full stop is said as it is elsewhere" {
  expect article(`{x}`, ["M. Nagy"]) == "az M. Nagy | x"
  expect article(`{x}. kerület`, ["5"]) == "az 5. kerület | x"
  expect article(`{x}. kerület`, ["V=ötödik"]) == "az V. kerület | x"
  expect article(`{x}.{y}`, ["X", " kerület=kerület"]) == "az X. kerület | x"
  expect article(`{x}.`, ["X"]) == "az X. | x"
  expect dative(`{x}`, ["V. X"]) == "V. X'e | x"
}

test "an exception comes before a lone numeral's doubt" {
  language = Language.parse(samples.hungarian + "say V. = ötödik")
  expect text_and_names(language, `{a|a(z)} {x}`, ["V. kerület"]) == "az V. kerület | x"
  expect text_and_names(language, `{a|a(z)} {x}. kerület`, ["V"]) == "az V. kerület | x"
}

test "a value that ends in a space or a hyphen doesn't take the template's letters" {
  value = each("új ", "új\n", "új\u{a0}", "Bond-", "Bond\u{2011}", "új, ", "„új ”", "új \u{2069}")
  expect text_and_names(hungarian, `{x}film{in|ban}`, [value]) == "{value}filmben | -"
  expect text_and_names(hungarian, `({x})film{in|ban}`, [value]) == "({value})filmben | -"
}

test "one that ends in its word does, and so does one with a pronunciation" {
  expect text_and_names(hungarian, `{x}film{in|ban}`, ["új"]) == "újfilmban | x"
  expect text_and_names(hungarian, `{x}film{in|ban}`, ["új =új"]) == "új filmban | x"
  expect text_and_names(hungarian, `{x}'film{in|ban}`, ["Yahoo!"]) == "Yahoo!'filmban | x"
}

test "nor does a value that begins with one, for an article" {
  expect text_and_names(english, `{a|a(n)} x{x}`, ["-ray"]) == "an x-ray | -"
  expect text_and_names(english, `{a|a(n)} m{x}`, [" key"]) == "an m key | -"
}

test "punctuation after a template's letters leaves them in their word" {
  mark = each("!", ",", ".", "?", "…")
  expect text_and_names(turkish, "“\{x}m{mark}” \{too|de}", ["araba"]) == "“arabam{mark}” da | x"
  expect text_and_names(turkish, "**\{x}m**{mark} \{too|de}", ["araba"])
    == "**arabam**{mark} da | x"
  expect text_and_names(turkish, `{x}m, {too|de}`, ["okulu"]) == "okulum, da | x"
  expect text_and_names(hungarian, `„Kedves {x}né!”-{with|val}`, ["Kovács"])
    == "„Kedves Kovácsné!”-val | x"
  expect text_and_names(english, `{a|a(n)} …m{x}`, ["etre"]) == "a …metre | x"
}

test "nor does it hide a value, a form or the template's own word" {
  mark = each("!", ",", ".", "?", "…")
  expect text_and_names(turkish, "“\{x}{mark}” \{too|de}", ["araba"]) == "“araba{mark}” da | x"
  expect text_and_names(turkish, "\{x}\{plural|}{mark} \{too|de}", ["okul"])
    == "okullar{mark} da | x x"
  expect text_and_names(turkish, "**\{x} km**{mark} \{too|de}", ["6"]) == "**6 km**{mark} de | -"
}

test "a full stop that may be an ordinal's is still a doubt" {
  pattern = each(`{x}. {too|?}`, `**{x}**. {too|?}`, `“{x}.” {too|?}`)
  expect fill_xyz(turkish, pattern, [each("3", "3=üç")]).doubts().size == 1
  expect fill_xyz(turkish, `**3**. {too|?}`, []).doubts().size == 1
}

test "a negative price keeps its currency, even with a pronunciation" {
  minus = each("-", "−")
  expect dative("₺{minus}\{x}", [each("50", "50=elli")]) == "₺{minus}50'ya | x"
  expect dative(`₺,{x}`, ["50=elli"]) == "₺,50'ya | x"
}
