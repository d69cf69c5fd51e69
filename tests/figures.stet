// Compares patterns with known figures. This isn't a .tests file, so that the scripts in test/ can
// use it too.

import ../sunflower { Disk, Pattern }

// The default leeway is for a rise that's rounded to five places. The angle gets ten times as much,
// since it's rounded to four.
pub fn is_at(disk: Disk, degrees: F64, rise: F64, leeway: F64 = 5e-6) -> Bool {
  disk.angle.to_degrees().is_near(degrees, 10.0 * leeway) and disk.rise.is_near(rise, leeway)
}

pub fn touching_pairs(pattern: Pattern<Int>) -> Int {
  pattern.neighbors.sum(others => others.size) / 2
}
