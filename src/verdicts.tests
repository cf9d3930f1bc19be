import ./awkward { AwkwardSample, Ellipsis, short_texts }
import ./helpers { baseline_probe, bytes, observed }
import ./model

// Highlights the sample's target, which is counted in bytes, and gets `piece` back.
fn highlight_fits(sample: Str, line_endings: LineEndings, piece: Str) -> Bool {
  claimed = Convention { ..bytes, line_endings }
  (start, end) = model.span(claimed, baseline_probe(sample))
  observed(sample, :highlight(start, end), piece).fits(claimed)
}

test highlight_fits {
  "[a\r\nb]", :as_written, "a\r\nb"       => true
  "[a\r\nb]", :to_lf, "a\r\nb"            => true
  "[a\r\nb]", :to_lf, "a\nb"              => true
  "[a\nb]", :to_crlf, "a\nb"              => true
  "[a\nb]", :to_crlf, "a\r\nb"            => true
  "[a\nb]", :removed, "a\nb"              => true
  "[a\nb]", :removed, "ab"                => true
  "[a]\nb", :removed, "a\n"               => true
  "[a\r\nb\rc]", :cr_removed, "a\nbc"     => true
  "[a\r\nb\rc]", :cr_removed, "a\r\nb\rc" => true
  "\r[a]\r\r\n", :cr_removed, "\ra\r"     => true

  // These convert line endings in a way that the convention doesn't.
  "[a\nb]", :as_written, "a\r\nb"         => false
  "[a\r\nb]", :as_written, "a\nb"         => false
  "[a\rb]", :to_crlf, "a\nb"              => false
  "[a\r\nb]", :to_crlf, "a\nb"            => false

  // These convert to the right piece, but have line endings that are in neither text.
  "[a\nb]", :to_lf, "a\rb"                => false
  "[a\nb]", :to_lf, "a\r\nb"              => false
  "[ab]", :removed, "a\nb\n"              => false

  // These take half of a CR LF for all of it.
  "[a\r\n]", :to_lf, "a\r"                => false
  "[\r\nb]", :to_crlf, "\nb"              => false
  "\r\n[b]", :removed, "\nb"              => false
  "[a]\r\n", :cr_removed, "a\r"           => false
  "[\r\nb\rc]", :cr_removed, "\nb\rc"     => false
}

test "a truncation may be cut from the original, at the place that was asked for" {
  to_lf = Convention { ..bytes, line_endings: :to_lf, rounding: :replace }
  to_crlf = Convention { ..bytes, line_endings: :to_crlf, rounding: :replace }
  cr_removed = Convention { ..bytes, line_endings: :cr_removed, rounding: :replace }
  expect observed("[\u{fffd}]\r\né", :truncate(5), "\u{fffd}\r\n\u{fffd}").fits(to_lf)
  expect observed("[a]\nb\r\n", :truncate(5), "a\nb\r").fits(to_crlf)
  expect not observed("[a]\r\n", :truncate(2), "a\r").fits(to_lf)
  expect not observed("[a]\na\r", :truncate(2), "a\r").fits(to_lf)
  expect observed("[a]\r\nb\rc", :truncate(3), "a\nb").fits(cr_removed)
  expect observed("[a]\r\nb\rc", :truncate(3), "a\r\nb").fits(cr_removed)
  expect observed("[a]\r\nb\rc", :truncate(3), "a\r\nb\r").fits(cr_removed)
  expect observed("[a]\r\nb\rc", :truncate(1), "a").fits(cr_removed)
  expect not observed("[a]\r\nb\rc", :truncate(1), "a\r").fits(cr_removed)
}

test "under conversion to CR LF, a piece of the original may start or end inside one" {
  to_crlf = Convention { ..bytes, line_endings: :to_crlf, rounding: :raw }
  expect observed("\r\n[a]\nb\r\n", :highlight(2, 7), "a\nb\r").fits(to_crlf)
  expect observed("\r\n[a]\nb\r\n", :highlight(1, 3), "\na").fits(to_crlf)

  // This isn't the converted piece, and doesn't convert to it, since its first LF gains a CR.
  expect not observed("\r\n[a]\nb\r\n", :highlight(1, 6), "\na\nb").fits(to_crlf)
}

test "a piece of the original may have a cut code point at each end" {
  to_lf = Convention { ..bytes, line_endings: :to_lf, rounding: :replace }
  expect observed("[語]\r\n語", :highlight(1, 5), "\u{fffd}\u{fffd}\r\n\u{fffd}").fits(to_lf)
}

test "the pieces that fit are the model's, in every short text" {
  convention = Convention { unit: :bytes, line_endings: each(LineEndings.all), rounding: :raw }
  question = each(Question.truncate(3), :highlight(1, 2), :highlight(1, 3), :highlight(2, 4))
  pieces = short_texts(4)
  for text in short_texts(4) {
    probe = baseline_probe("[b]{text}")
    for piece in pieces {
      answer = Answer.piece(concat([if question is :truncate(_) { "b" } else { "" }, piece]))
      observation = Observation { probe, question, answer }
      expect observation.fits(convention) == model.predicts(convention, observation)
    }
  }
}

test "a piece of the original only fits in the place that was asked for" (
  sample: AwkwardSample,
  convention: Convention,
) {
  set_time_limit(120s)

  // The text is there twice, so that every piece is also in a wrong place.
  (before, target, after) = sample.parts()
  marked = "{before}[{target}]{after}\r\n{before}\n{target}\r{after}"
  probe = baseline_probe(marked) catch _ { return }
  blunt = Convention { unit: convention.unit, rounding: convention.rounding }
  size = model.length(convention.unit, probe.text)
  for first in 0..=size {
    for last in first..=min(first + 6, size) {
      answer = Answer.piece(model.cut(blunt, probe.text, first, last) else continue)
      for start in -1..size {
        for question in [Question.truncate(start), :highlight(start, start + 3)] {
          observation = Observation { probe, question, answer }
          expect observation.fits(convention) == model.predicts(convention, observation)
        }
      }
    }
  }
}

test "the text before an ellipsis may keep its line endings, and so may a text that fits" {
  ellipsis = "\r\n+"
  to_lf = Convention { ..bytes, line_endings: :to_lf }
  removed = Convention { ..bytes, line_endings: :removed }
  expect observed("a\r\n[b]cdefg", :truncate(6), "a\nb\r\n+", ellipsis).fits(to_lf)
  expect observed("a\r\n[b]cdefg", :truncate(6), "a\r\nb\r\n+", ellipsis).fits(to_lf)
  expect not observed("a\r\n[b]cdefg", :truncate(6), "a\nb\n+", ellipsis).fits(to_lf)
  expect not observed("a\r\n[b]cdefg", :truncate(6), "a\nb", ellipsis).fits(to_lf)
  expect observed("a\r\n[b]cdefg", :truncate(8), "a\nbcdefg", ellipsis).fits(to_lf)
  expect observed("a\r\n[b]cdefg", :truncate(8), "a\r\nbcdefg", ellipsis).fits(to_lf)
  expect not observed("a\r\n[b]cdefg", :truncate(8), "a\nbcdefg\r\n+", ellipsis).fits(to_lf)
  expect observed("a\r\n[b]\rc", :truncate(5), "a\nb\rc", ellipsis).fits(to_lf)

  // A piece may leave out a removed line ending at its edge, but a whole text may not.
  expect observed("a\n[b]\ncdef", :truncate(5), "a\nb\r\n+", ellipsis).fits(removed)
  expect observed("a\n[b]\ncdef", :truncate(5), "a\nb\n\r\n+", ellipsis).fits(removed)
  expect observed("a\n[b]\n", :truncate(2), "a\nb\n", ellipsis).fits(removed)
  expect not observed("a\n[b]\n", :truncate(2), "a\nb", ellipsis).fits(removed)
}

test "a refusal fits if the text has to be cut and the limit has no room for the ellipsis" {
  from_one = Convention { ..bytes, base: 1 }
  inclusive = Convention { ..bytes, end: :inclusive }
  expect observed("[a]bcde", :truncate(2), none, "…").fits(bytes)
  expect not observed("[a]bcde", :truncate(3), none, "…").fits(bytes)
  expect observed("[a]bcde", :truncate(3), none, "…").fits(from_one)
  expect observed("[a]bcde", :truncate(1), none, "…").fits(inclusive)
  expect not observed("[a]bcde", :truncate(2), none, "…").fits(inclusive)
  expect not observed("[a]b", :truncate(2), none, "…").fits(bytes)
  expect not observed("[a]bcde", :truncate(0), none, "").fits(from_one)
}

test "the answers that fit are the model's, whichever text they're cut from" (
  sample: AwkwardSample,
  convention: Convention,
  mark: Ellipsis,
) {
  set_time_limit(120s)
  probe = baseline_probe("\n\r" + sample.marked() + "\r\n.") catch _ { return }
  ellipsis = mark.encoded
  texts = LineEndings.all.map(line_endings => model.converted(line_endings, probe.text))
    + [probe.text.replace("\r\n", "\n")]
  var answers = Set.of([Answer.nothing])
  for text in texts {
    answers.add(:piece(copy text.bytes))
    for end in 0..=text.size {
      answers.add(:piece(concat([text.bytes[..end], ellipsis])))
      answers.add(:piece(concat([text.bytes[..end].utf8_lossy(), ellipsis])))
    }
  }

  for limit in -1..model.end_of(Convention { ..convention, unit: :bytes }, probe.text) + 2 {
    for answer in answers {
      observation = Observation { probe, question: :truncate(limit), answer, ellipsis }
      expect observation.fits(convention) == model.predicts(convention, observation)
    }
  }
}
