// Turns marked text into numbered braille pages, for an embosser's C firmware.
