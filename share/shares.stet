// Expected attendance is counted in billionths of a barber. With floats, ten tenths come to less
// than one, and someone would be asked for nothing.
pub const one = 1_000_000_000

// What one barber counts as, from none to one.
pub type Share = Int where 0 <= it <= one
