// The figures that the claims promise. They're written out here, apart from the code's own, so that
// one slip can't change both. Only claims can use them.

// The two pieces that left the yard, and the 1,000 new ones that there's stone for.
pub spec fn most_pieces() -> Int { 1002 }

// An obstacle whose height is left to the seed is at 24.0 m or more.
pub spec fn lowest_chosen_clearance() -> Int { 2400 }

// The tip of the nave's gable is 16.4 m above the road.
pub spec fn gable_height() -> Int { 1640 }
