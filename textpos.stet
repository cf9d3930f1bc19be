// Feeds a text function characters of differing encoded lengths, and diagnoses whether its offsets
// confuse bytes, 16-bit units, code points or whole visible characters.

pub module

import ./src/catalog
import ./src/conventions
import ./src/probes
import ./src/samples
import ./src/units

pub type Marker = samples.Marker

pub type Unit = units.Unit
pub type Position = units.Position
pub type Markers = samples.Markers
pub type BadSample = samples.BadSample
pub type SampleProblem = samples.SampleProblem
pub type Character = catalog.Character
pub type Placement = probes.Placement
pub type Insertion = probes.Insertion
pub type Probe = probes.Probe
pub type Convention = conventions.Convention
pub type Base = conventions.Base
pub type End = conventions.End
pub type LineEndings = conventions.LineEndings

// Returns the texts to try a function on: each sample as it is, and then with each character of
// the catalog before, inside and after each target. Mark the targets as in "the [cat] sat".
pub fn make_probes(marked: [Str], markers: Markers = Markers {}) -> List<Probe>
    fails samples.BadSample {
  probes.generate(marked, markers)
}
