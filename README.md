# bounces

A Stet package that traces a point bouncing among straight mirrors, in exact fractions.
