import ./awkward { AwkwardSample, Ellipsis }
import ./helpers { baseline_probe }
import ./probes { Probe }
import ./questions { Answer, Question }
import ./samples { Markers }

fn question_for(job: Job, start: Int, end: Int) -> Question {
  match job {
    :search => :start
    :span => :span
    :line_column => :line_column
    :truncation => :truncate(end)
    :highlight => :highlight(start, end)
  }
}

type SmallOffset = Int where -2 <= it <= 24

test "a convention gives the same answers as the one that's listed for it" (
  sample: AwkwardSample,
  convention: Convention,
  start: SmallOffset,
  end: SmallOffset,
) {
  all = probes.generate([sample.marked()], Markers {}) catch _ { return }
  for job in Job.all {
    question = question_for(job, start, end)
    for probe in all {
      expect questions.expected_answer(job.simplest(convention), probe, question)
        == questions.expected_answer(convention, probe, question)
    }
  }
}

fn behaviors(job: Job, all: [Probe], asked: [Question]) -> Set<List<Answer>> {
  Set.of(job.suspects().map(suspect => {
    all.flat_map(
      probe => asked.map(question => questions.expected_answer(suspect, probe, question))
    )
  }))
}

test "the catalog tells apart every two ways to count offsets or columns" {
  job = each(Job.search, :span, :line_column)
  all = probes.generate(["[a]"], Markers {})
  expect behaviors(job, all, [question_for(job, 0, 0)]).size == job.suspects().size
}

test "no two suspects cut text alike" {
  job = each(Job.truncation, :highlight)
  baseline = probes.generate(["[a]\u{1f468}\u{200d}\u{1f469}\r\n\nb\rc"], Markers {})[..1]
  asked = [2, 4].flat_map(width => List.filled_by(22, at => question_for(job, at - width, at)))
  expect behaviors(job, baseline, asked).size == job.suspects().size
}

fn listed_room(unit: Unit, room: Room, ellipsis: Str) -> Room {
  Job.truncation.simplest(Convention { unit, room }, ellipsis).room
}

test listed_room {
  :utf16, :length_in(:bytes), "..."            => :cut_unit
  :utf16, :length_in(:bytes), "…"              => :length_in(:bytes)
  :graphemes, :length_in(:utf16), "…"          => :cut_unit
  :bytes, :length_in(:graphemes), "…"          => :length_in(:utf16)
  :bytes, :length_in(:graphemes), "😀"         => :length_in(:code_points)
  :bytes, :length_in(:graphemes), "o\u{308}"   => :length_in(:graphemes)
  :graphemes, :length_in(:code_points), "\r\n" => :length_in(:bytes)
  :bytes, :nothing, "…"                        => :nothing
  :bytes, :nothing, ""                         => :cut_unit
}

test "only a truncation has more suspects for an ellipsis" {
  job = each(Job.all)
  expect (job.suspects("…") == job.suspects()) == (job is not :truncation)
}

fn answers_with(ellipsis: Str, convention: Convention, probe: Frozen<Probe>) -> List<Answer> {
  List.filled_by(probe.text.size + 8, at => {
    Observation { probe, question: :truncate(at - 2), answer: :nothing, ellipsis }.expected(
      convention
    )
  })
}

test "with an ellipsis, a convention answers as a suspect that's listed for it" (
  sample: AwkwardSample,
  convention: Convention,
  mark: Ellipsis,
) {
  set_time_limit(120s)
  probe = baseline_probe(sample.marked()) catch _ { return }
  listed = Job.truncation.simplest(convention, mark.encoded)
  expect Job.truncation.suspects(mark.encoded).has(listed)
  expect answers_with(mark.encoded, listed, probe) == answers_with(mark.encoded, convention, probe)
}

test "no two suspects truncate alike with an ellipsis" {
  set_time_limit(120s)
  ellipsis = each("...", "…", "\u{1f600}\u{308}")

  // Its lengths in any two units are further apart than `base` and `end` can make up for, and
  // it goes on long enough to be cut after each odd character, in every unit.
  marked = "[a] \u{1f468}\u{200d}\u{1f469}\u{200d}\u{1f467}\r\n\nb\rc" + " and so on".repeat(3)
  probe = baseline_probe(marked)
  all = Job.truncation.suspects(ellipsis)
  expect Set.of(all.map(suspect => answers_with(ellipsis, suspect, probe))).size == all.size
}
