// How long a request may wait for a carry.

pub const carry_time_limit = 5m

// This is for a request that may have to wait for a whole carry, and then do its own work.
pub const outlasts_a_carry = carry_time_limit * 3
