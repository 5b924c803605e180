// Rule files to start from, for `Language.parse`. To add exceptions, append your own lines.

pub module

pub const english: Str = embed "languages/english.rules"
pub const hungarian: Str = embed "languages/hungarian.rules"
pub const korean: Str = embed "languages/korean.rules"
pub const turkish: Str = embed "languages/turkish.rules"
