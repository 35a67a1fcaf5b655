// Simulated time, in milliseconds.

// With 32 bits, the simulation can add times up freely.
pub const max_millis = 4_294_967_295

pub type Millis = Int where 0 <= it <= max_millis
