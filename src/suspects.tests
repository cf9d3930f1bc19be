import ./awkward { AwkwardSample }
import ./probes { Probe }
import ./questions { Answer, Question }
import ./samples { Markers }

fn question_for(job: Job, start: Int, end: Int) -> Question {
  match job {
    :search => :start
    :span => :span
    :line_column => :line_column
    :truncation => :truncate(end)
    :highlight => :highlight(start, end)
  }
}

type SmallOffset = Int where -2 <= it <= 24

test "a convention gives the same answers as the one that's listed for it" (
  sample: AwkwardSample,
  convention: Convention,
  start: SmallOffset,
  end: SmallOffset,
) {
  all = probes.generate([sample.marked()], Markers {}) catch _ { return }
  for job in Job.all {
    question = question_for(job, start, end)
    for probe in all {
      expect questions.expected_answer(job.simplest(convention), probe, question)
        == questions.expected_answer(convention, probe, question)
    }
  }
}

fn behaviors(job: Job, all: [Probe], asked: [Question]) -> Set<List<Answer>> {
  Set.of(job.suspects().map(suspect => {
    all.flat_map(
      probe => asked.map(question => questions.expected_answer(suspect, probe, question))
    )
  }))
}

test "the catalog tells apart every two ways to count offsets or columns" {
  job = each(Job.search, :span, :line_column)
  all = probes.generate(["[a]"], Markers {})
  expect behaviors(job, all, [question_for(job, 0, 0)]).size == job.suspects().size
}

test "no two suspects cut text alike" {
  job = each(Job.truncation, :highlight)
  plain = probes.generate(["[a]\u{1f468}\u{200d}\u{1f469}\r\n\nb\rc"], Markers {})[..1]
  asked = [2, 4].flat_map(width => List.filled_by(22, at => question_for(job, at - width, at)))
  expect behaviors(job, plain, asked).size == job.suspects().size
}
