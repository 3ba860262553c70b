// Allowances, in frames, for the clocks of the library and the broadcast, which never quite agree.
//
// A play has to be followed if they differ by 0.1%. The allowances differ in what it costs to be
// too generous: a wrong answer, some time, or some memory.

// How far an offset may move from one window to the next, or be out because of how the frames fall.
pub const max_drift = 2

// How much further it may move in so many frames. This decides whether two runs are one play, so
// it's no more than the 0.1%.
pub fn drift_in(frames: Int) -> Int { frames / 1000 }

// Twice that, for ruling a vote out before it's looked for. Any that's left gets an exact test.
pub fn loose_drift_in(frames: Int) -> Int { frames / 500 }

// The longest that a recording of so many frames could take to play, with ten times the margin.
// This only decides how long things are kept.
pub fn longest_playing(frames: Size) -> Int { frames * 101 / 100 }
