// The quantities that the depot and its trucks agree on.

pub const max_bays = 255

pub type Bay = Int where 1 <= it <= max_bays

// In each turn a truck sends exactly this many datagrams, all of one size, so that the losses of
// any two turns can be compared.
pub const burst_size = 32

// How many datagrams of one burst didn't arrive.
pub type Loss = Int where 0 <= it <= burst_size

// What kind of turn it is. In a regular one, every pair of bays is known to be compatible. A trial
// has a pair that's untested or under suspicion, and a retest is of two bays that conflict.
pub type Mark = regular | trial | retest
