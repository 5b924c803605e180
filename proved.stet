// Laws about more than one call. The package's users can't import this file.

import ./src/sounds { Side }
import ./src/speech { Speech, Value }

pub proof fn pronunciation_overrides_spelling(speech: Speech, a: Value, b: Value, side: Side) {
  require a.pronunciation is not none and a.pronunciation == b.pronunciation

  claim speech.hear_value(a, side) == speech.hear_value(b, side)
}
