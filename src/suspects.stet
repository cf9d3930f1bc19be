// Lists the conventions that could explain a function's answers.

import ./conventions { Convention }

// The kind of function that's being tested.
pub type Job = search | span | line_column

// Returns one convention for each way that a function with this job could behave.
pub fn Job.suspects(self) -> List<Convention> {
  conventions.all().filter(convention => @simplest(convention) == convention)
}

// Resets each setting that can't affect this job's answers on any text. Without this, one diagnosis
// would be listed many times, in forms that differ only in those settings.
pub fn Job.simplest(self, convention: Convention) -> Convention {
  var simple = convention
  usual = Convention { unit: convention.unit }

  if self is :search | :line_column { simple.end = usual.end }
  if self is :line_column {
    simple.line_endings = usual.line_endings
  } else {
    simple.line_base = usual.line_base
    simple.line_breaks = usual.line_breaks
  }

  // Every kind of line ending is one visible character.
  if simple.unit is :graphemes and simple.line_endings is :to_lf | :to_crlf {
    simple.line_endings = usual.line_endings
  }

  simple
}
