// The settings that several files of tests share.

import rhythm { Settings }

pub const hour = 3600
pub const day = 86_400
pub const week = 7 * day

// Scheduled jobs, in seconds.
pub const jobs = Settings { shortest: hour, longest: 8 * day, tolerance: 60 }

// Blinking lights, in milliseconds. Pulses have the wider range and the tighter tolerance.
pub const beacons = Settings { shortest: 200, longest: 3000, tolerance: 10 }
pub const pulses = Settings { shortest: 100, longest: 5000, tolerance: 5 }
