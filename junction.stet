// Decides which lights are green at an intersection. The caller owns the lamps, the detectors and
// the clock.
