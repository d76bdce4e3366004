// Traces a point bouncing among straight mirrors, in exact fractions.

pub module
