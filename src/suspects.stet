// Lists the conventions that could explain a function's answers.

import ./conventions { Convention, Room }
import ./cuts { Rounding }
import ./ellipses
import ./probes { Probe }
import ./questions { Question }
import ./units { Unit }
import ./verdicts { Observation }

// The kind of function that's being tested.
pub type Job = search | span | line_column | truncation | highlight

// Returns true if a function with this job is asked this kind of question.
pub fn Job.asks(self, question: Question) -> Bool {
  match self {
    :search => question is :start
    :span => question is :span
    :line_column => question is :line_column
    :truncation => question is :truncate(_)
    :highlight => question is :highlight(_, _)
  }
}

// Returns one convention for each way that a function with this job could behave.
pub fn Job.suspects(self, ellipsis: Str = "") -> List<Convention> {
  claim every convention: Convention {
    result.has(convention) == (@simplest(convention, ellipsis) == convention)
  }

  bare = conventions.all_bare().filter(convention => @simplest_bare(convention) == convention)
  if not @adds(ellipsis) { return bare }
  variants = bare.flat_map(convention => convention.ellipsis_variants())
  prove every convention: Convention {
    if @simplest(convention, ellipsis) == convention {
      bare.has(convention.bare()) and variants.has(convention)
    }
  }

  variants.filter(convention => @simplest(convention, ellipsis) == convention)
}

fn Job.adds(self, ellipsis: Str) -> Bool { self is :truncation and not ellipsis.is_empty() }

// Resets each setting that can't affect this job's answers on any text. Without this, one diagnosis
// would be listed many times, in forms that differ only in those settings.
pub fn Job.simplest(self, convention: Convention, ellipsis: Str = "") -> Convention {
  simple = @simplest_bare(convention)
  if not @adds(ellipsis) { return simple }
  Convention {
    ..simple,
    room: simplest_room(convention, ellipsis),
    fit: if convention.fit == convention.unit { none } else { convention.fit },
    trims: convention.trims,
  }
}

fn simplest_room(convention: Convention, ellipsis: Str) -> Room {
  size = convention.room_for(ellipsis)
  conventions.rooms.first_where(
    room => Convention { ..convention, room }.room_for(ellipsis) == size
  ) else panic("its own room is one of them")
}

fn Job.simplest_bare(self, convention: Convention) -> Convention {
  var simple = convention.bare()
  usual = Convention { unit: convention.unit }

  if self is :search | :line_column { simple.end = usual.end }

  // A limit that counts from 1 and includes its end is a length, just as the usual one is.
  if self is :truncation and simple.base == 1 and simple.end is :inclusive {
    simple.base = usual.base
    simple.end = usual.end
  }

  if self is :line_column {
    simple.line_endings = usual.line_endings
  } else {
    simple.line_base = usual.line_base
    simple.line_breaks = usual.line_breaks
  }

  if self is :truncation | :highlight {
    simple.rounding = simplest_rounding(self, simple.unit, simple.rounding)
  } else {
    simple.rounding = usual.rounding
    simple.overrun = usual.overrun

    // Every kind of line ending is one visible character, so converting them moves no offset.
    if simple.unit is :graphemes and simple.line_endings is :to_lf | :to_crlf {
      simple.line_endings = usual.line_endings
    }
  }

  simple
}

// An offset can't fall inside its own unit, and a truncation has no start to move.
table simplest_rounding(job: Job, unit: Unit, rounding: Rounding) -> Rounding {
  _           | :graphemes   | _                   => :drop_grapheme
  :truncation | _            | :back_to_grapheme   => :drop_grapheme
  _           | _            | :drop_grapheme or :keep_grapheme or :back_to_grapheme => rounding
  _           | :code_points | _                   => :drop_code_point
  :truncation | _            | :back_to_code_point => :drop_code_point
  _           | :utf16       | :raw                => :replace
  _           | _            | _                   => rounding
}

// A simplest form is one of the suspects.
pub proof fn simplest_is_final(job: Job, convention: Convention, ellipsis: Str) {
  claim job.simplest(job.simplest(convention, ellipsis), ellipsis)
    == job.simplest(convention, ellipsis)
}

// A convention and its simplest form predict the same answer to each of the job's questions.
pub proof fn simplest_answers_alike(
  job: Job,
  convention: Convention,
  ellipsis: Str,
  probe: Probe,
  question: Question,
) {
  require job.asks(question)
  claim if questions.expected_answer(convention, probe, question) returns answer
      and questions.expected_answer(
        job.simplest(convention, ellipsis),
        probe,
        question,
      ) returns simplest_answer {
    answer == simplest_answer
  } by {
    cases job
  }
}

// So an answer that fits a convention also fits its simplest form.
pub proof fn simplest_fits_alike(job: Job, convention: Convention, observation: Observation) {
  require job.asks(observation.question) and observation.fits(convention)
  claim if observation.fits(job.simplest(convention, observation.ellipsis)) returns fits { fits }

  if observation.limit_with_ellipsis() is some(limit) {
    simplest_adds_alike(convention, observation, limit)
  } else {
    simplest_fits_bare(job, convention, observation.ellipsis, observation)
  }
}

proof fn simplest_fits_bare(
  job: Job,
  convention: Convention,
  ellipsis: Str,
  observation: Observation,
) {
  require job.asks(observation.question) and observation.fits_bare(convention)
  claim if observation.fits_bare(job.simplest(convention, ellipsis)) returns fits { fits }

  simplest_answers_alike(job, convention, ellipsis, observation.probe, observation.question)
}

proof fn simplest_adds_alike(convention: Convention, observation: Observation, limit: Int) {
  require not observation.ellipsis.is_empty() and observation.fits_with_ellipsis(convention, limit)

  spec simple = Job.truncation.simplest(convention, observation.ellipsis)
  claim if observation.fits_with_ellipsis(simple, limit) returns fits { fits }

  plan = ellipses.plan(convention, observation.probe.text, limit, observation.ellipsis)
  prove ellipses.plan(simple, observation.probe.text, limit, observation.ellipsis) == plan
  if plan is :cut(question) | :cut_or_refuse(question) {
    text = convention.line_endings.convert(observation.probe.text)
    prove questions.expected_cut(simple, text, question)
      == questions.expected_cut(convention, text, question)
    truncations = observation.bare_truncations(convention, question)
    prove observation.bare_truncations(simple, question) == truncations
    if truncations.first_where(each => each.fits_bare(convention)) is some(bare) {
      if bare.fits_bare(convention) returns fits and fits {
        simplest_fits_bare(:truncation, convention, observation.ellipsis, bare)
      }
    }
  }
}
