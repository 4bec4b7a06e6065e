// Turns past misses into bounds: numbers that the truth should stay at or under.

// How often the truth should stay at or under a bound, as a percent.
pub type Level = Int where 1 <= it <= 99

// Whether a miss counts as it is, or as a part of its blend. The second suits jobs of very
// different sizes.
pub type Scale = plain | relative
