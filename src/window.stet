// The lengths of outage that can be rated.

pub const longest_outage_hours = 24

// The length of an outage, in hours.
pub type Window = Int where 2 <= it <= longest_outage_hours
