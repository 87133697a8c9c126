// Turns marked text into numbered braille pages, for an embosser's C firmware.

import ./rules

pub type Table = rules.Table
