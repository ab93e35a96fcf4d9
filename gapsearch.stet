// A gap buffer for a hex editor.

pub module

import ./buffer

pub type GapBuffer = buffer.GapBuffer
