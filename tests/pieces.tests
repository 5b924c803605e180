// Text that's put together from several values and the template's own signs.

import endings { Language }

import ./helpers { article, dative, text_and_names }
import ../samples

test "a lone I, V or X before a full stop and a space may be a numeral" {
  expect article(`{x}`, ["V. kerület"]) == "a(z) V. kerület | x?"
  expect article(`{x}`, ["X. kerület"]) == "a(z) X. kerület | x?"
  expect article(`{x}. kerület`, ["V"]) == "a(z) V. kerület | x?"
  expect article(`{x} kerület`, ["I."]) == "a(z) I. kerület | x?"
  expect article(`**{x}**. kerület`, ["„V”"]) == "a(z) **„V”**. kerület | x?"
  expect article(`V. {x}`, ["kerület"]) == "a(z) V. kerület | -?"
}

test "any other letter or number before a full stop is said as it is elsewhere" {
  expect article(`{x}`, ["M. Nagy"]) == "az M. Nagy | x"
  expect article(`{x}. kerület`, ["5"]) == "az 5. kerület | x"
  expect article(`{x}. kerület`, ["V=ötödik"]) == "az V. kerület | x"
  expect article(`{x}.{y}`, ["X", " kerület=kerület"]) == "az X. kerület | x"
  expect article(`{x}.`, ["X"]) == "az X. | x"
  expect dative(`{x}`, ["V. X"]) == "V. X'e | x"
}

test "an exception comes before a lone numeral's doubt" {
  language = Language.parse(samples.hungarian + "say V. = ötödik")
  expect text_and_names(language, `{a|a(z)} {x}`, ["V. kerület"]) == "az V. kerület | x"
  expect text_and_names(language, `{a|a(z)} {x}. kerület`, ["V"]) == "az V. kerület | x"
}
