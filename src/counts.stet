// How many spirals there are, and where that changes.

// The number of spirals of each hand. A right spiral goes counterclockwise, as seen from above,
// as it climbs or moves outward. From outside a cylinder, it climbs to the right.
pub data Counts { left: Size, right: Size }
