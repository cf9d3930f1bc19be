// Feeds a text function characters of differing encoded lengths, and diagnoses whether its offsets
// confuse bytes, 16-bit units, code points or whole visible characters.

pub module

import ./src/catalog
import ./src/conventions
import ./src/cuts
import ./src/limits
import ./src/lines
import ./src/probes as probing
import ./src/questions
import ./src/reports
import ./src/samples
import ./src/splits
import ./src/suspects
import ./src/units
import ./src/verdicts

// Samples and probes.
pub type Marker = samples.Marker
pub type Markers = samples.Markers
pub type BadSample = samples.BadSample
pub type SampleProblem = samples.SampleProblem
pub type Character = catalog.Character
pub type BadCharacter = catalog.BadCharacter
pub type Placement = probing.Placement
pub type Insertion = probing.Insertion
pub type Position = units.Position
pub type Probe = probing.Probe

// A convention and its settings.
pub type Convention = conventions.Convention
pub type Unit = units.Unit
pub type Base = conventions.Base
pub type End = conventions.End
pub type LineEndings = conventions.LineEndings
pub type LineBreaks = lines.LineBreaks
pub type Rounding = cuts.Rounding
pub type Overrun = cuts.Overrun
pub type Room = conventions.Room

// Reports.
pub type Job = suspects.Job
pub type Question = questions.Question
pub type Answer = questions.Answer
pub type Observation = verdicts.Observation
pub type Split = splits.Split
pub type Report = reports.Report

// Returns the texts to try a function on: each sample as it is, and then with each character of
// the catalog before, inside and after each target. Mark the targets as in "the [cat] sat".
pub fn make_probes(marked: [Str], markers: Markers = Markers {}) -> List<Probe> fails BadSample {
  probing.generate(marked, markers)
}

// Returns the same probes, and those that insert your own `characters`, exactly as they're given.
// At each place they follow the catalog's. One that's in the catalog or is repeated adds nothing.
// Each has to be one visible character when it's taken alone.
pub fn make_probes_with(
  marked: [Str],
  characters: [Str],
  markers: Markers = Markers {},
) -> List<Probe> fails BadSample | BadCharacter {
  probing.generate(marked, markers, catalog.additions(characters))
}

// Tests a function that returns the offset at which a probe's target starts.
pub fn check_search<E>(
  probes: [Probe],
  claimed: Convention,
  find: fn(Probe) -> Int? fails E,
) -> Report fails E {
  check(:search, probes, claimed, probe => {
    answer: Answer = if find(probe) is some(offset) { :offset(offset) } else { :nothing }
    [Observation { probe, question: :start, answer }]
  })
}

// Tests a function that returns the offsets at which a probe's target starts and ends.
pub fn check_span<E>(
  probes: [Probe],
  claimed: Convention,
  find: fn(Probe) -> (Int, Int)? fails E,
) -> Report fails E {
  check(:span, probes, claimed, probe => {
    answer: Answer = if find(probe) is some((start, end)) { :span(start, end) } else { :nothing }
    [Observation { probe, question: :span, answer }]
  })
}

// Tests a function that returns the line and the column at which a probe's target starts. Where
// the inserted character starts the text, it's also asked with CR LF put after that character.
pub fn check_line_column<E>(
  probes: [Probe],
  claimed: Convention,
  find: fn(Probe) -> (Int, Int)? fails E,
) -> Report fails E {
  check(:line_column, probes, claimed, probe => {
    var asked: List<Frozen<Probe>> = [probe]
    if probing.with_crlf_after_character(probe) is some(extra) { asked.push(Frozen.of(extra)) }
    asked.map(each => {
      answer: Answer = match find(each) {
        some((line, column)) => :line_column(line, column)
        none => :nothing
      }

      Observation { probe: each, question: :line_column, answer }
    })
  })
}

// Tests a function that's given a text and a limit, and returns the part of the text that it keeps.
// The limit is an end offset, so it's a length unless the claim changes `base` or `end`.
// If it adds an `ellipsis` to a text that it cuts, it returns that too.
pub fn check_truncation<E>(
  probes: [Probe],
  claimed: Convention,
  truncate: fn(Str, Int) -> List<u8>? fails E,
  ellipsis: Str = "",
) -> Report fails E {
  check(:truncation, probes, claimed, probe => {
    limits.truncation_limits(claimed, probe, ellipsis).map(limit => {
      answer = piece(truncate(probe.text, limit))
      Observation { probe, question: :truncate(limit), answer, ellipsis }
    })
  }, ellipsis)
}

// Tests a function that's given a text and a target's start and end offsets, and returns the part
// of the text that it highlights.
pub fn check_highlight<E>(
  probes: [Probe],
  claimed: Convention,
  highlight: fn(Str, Int, Int) -> List<u8>? fails E,
) -> Report fails E {
  check(:highlight, probes, claimed, probe => {
    start = questions.start_offset(claimed, probe)
    end = questions.end_offset(claimed, probe)
    answer = piece(highlight(probe.text, start, end))
    [Observation { probe, question: :highlight(start, end), answer }]
  })
}

fn piece(take bytes: List<u8>?) -> Answer { :piece(bytes else return :nothing) }

fn check<E>(
  job: Job,
  probes: [Probe],
  claimed: Convention,
  observe: fn(Frozen<Probe>) -> List<Observation> fails E,
  ellipsis: Str = "",
) -> Report fails E {
  require not probes.is_empty()  // With nothing to try, any function would pass.

  var observations = List<Observation>()
  for probe in probes { observations.append(observe(Frozen.of(probe))) }
  reports.judge(job, claimed, ellipsis, observations)
}
