// Feeds a text function characters of differing encoded lengths, and diagnoses whether its offsets
// confuse bytes, 16-bit units, code points or whole visible characters.

pub module

import ./src/samples
import ./src/units

pub type Marker = samples.Marker

pub type Unit = units.Unit
pub type Position = units.Position
pub type Markers = samples.Markers
pub type BadSample = samples.BadSample
pub type SampleProblem = samples.SampleProblem
