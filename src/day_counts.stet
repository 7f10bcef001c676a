// A baseline is the average of the highest five of ten days. The claims spell those numbers out, so
// that a slip here can't change them too.

pub const eligible_day_count = 10
pub const chosen_day_count = 5
