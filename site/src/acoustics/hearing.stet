// How loud a clap is, and what a listener can hear of it.

// A listener hears what passes within this many meters.
pub const reach = 0.5

// How loud a clap is, one meter in front of the hands.
pub const clap_decibels = 100.0

// Anything fainter is lost in the hush of the plaza.
pub const faintest_decibels = 25.0

// A clap's own energy is 1.
pub fn energy_at(decibels: F64) -> F64 { 10.0.pow((decibels - clap_decibels) / 10.0) }
