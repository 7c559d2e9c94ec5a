// The seeds of streets that tests choose for how they begin.

// The first obstacle is a bus shelter, and no dog swerves before it.
pub const quiet_start = 3

// Otis swerves at steps 18, 21 and 24.
pub const busy_start = 1

// The first obstacle is a tree, and the second is a bus shelter.
pub const tree_first = 7
