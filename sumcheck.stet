// Lets a small client verify a server's totals over a huge table, with the sum-check protocol.

pub module

import ./algebra/field
import ./protocol/bounds

// A number modulo 2^127 - 1, which is what challenges and replies are made of.
pub type Element = field.Element

pub type Bounds = bounds.Bounds
pub type InvalidBounds = bounds.InvalidBounds
