// Reads samples whose targets are marked, as in "the [cat] sat".

import ./units

// A text without its markers, and the byte range of one of its targets.
pub data Sample { text: Text, start: Size, end: Size }
  where start < end and text.is_boundary(start) and text.is_boundary(end)

pub fn Sample.target(self) -> Str { @text[@start..@end] }

pub type Marker = Text where not it.is_empty()
pub data Markers { open: Marker = "[", close: Marker = "]" }

pub table SampleProblem | message: Str {
  no_target             | "has no marked target"
  unbalanced_markers    | "has markers that don't pair up"
  empty_target          | "has an empty target"
  splits_character      | "has a marker inside a visible character"
}

pub data BadSample { sample: Text, problem: SampleProblem }

BadSample is Shown {
  fn text(self) -> Text { "the sample \"{@sample}\" {@problem.message}" }
}

// Returns a Sample for each target in `marked`, in order. All of them have the same text.
pub fn parse(marked: Str, markers: Markers = Markers {}) -> List<Sample> {
  read_targets(marked, markers) catch problem { fail BadSample { sample: marked, problem } }
}

fn read_targets(marked: Str, markers: Markers) -> List<Sample> {
  var text = "", ranges = List<(Size, Size)>(), rest = marked
  loop {
    (unmarked, opened) = rest.cut_text(markers.open)
    if unmarked.contains(markers.close) { fail SampleProblem.unbalanced_markers }
    text.add(unmarked)

    (target, closed) = (opened else break).cut_text(markers.close)
    rest = closed else fail SampleProblem.unbalanced_markers
    if target.contains(markers.open) { fail SampleProblem.unbalanced_markers }
    if target.is_empty() { fail SampleProblem.empty_target }
    ranges.push((text.size, text.size + target.size))
    text.add(target)
  }

  if ranges.is_empty() { fail SampleProblem.no_target }
  ranges.map(((start, end)) => {
    sample = Sample { text, start, end }

    // Part of a visible character has no position that could be counted in visible characters.
    if not sample.has_whole_target() { fail SampleProblem.splits_character }
    sample
  })
}

// Returns true if the target starts and ends between visible characters.
pub fn Sample.has_whole_target(self) -> Bool {
  units.is_between_graphemes(@text, @start) and units.is_between_graphemes(@text, @end)
}
