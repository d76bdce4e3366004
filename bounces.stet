// Traces a point bouncing among straight mirrors, in exact fractions.

pub module

import ./fraction

pub type Fraction = fraction.Fraction
