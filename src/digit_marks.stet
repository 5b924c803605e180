// Puts a hyphen, an apostrophe or a colon between a digit and its suffix, as in "5-tel".

// A language's `digits need` line.
pub data MarkRule { mark: Text, line: Int, wording: Text }

pub fn is_allowed(mark: Str) -> Bool { mark is "-" | "\u{2010}" | "\u{2011}" | "'" | "’" | ":" }
