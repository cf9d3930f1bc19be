// Feeds a text function characters of differing encoded lengths, and diagnoses whether its offsets
// confuse bytes, 16-bit units, code points or whole visible characters.

pub module

import ./src/units

pub type Unit = units.Unit
pub type Position = units.Position
