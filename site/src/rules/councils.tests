// The councils that the tests share. Each figure is written out, and none comes from the code.
import ./bill { Prices }
import ./charter { Charter }
import ./puzzle { Puzzle }
import ./voting { Weights }

// Newcomer 1. Its lists run from Ashby to Gupta.
pub const first_charter = Charter { brass: [1, 3, 6, 7, 10, 11, 19], threshold: 42 }
pub const first_secret: Weights = [3, 10, 1, 11, 6, 7, 19]
pub const first_prices: Prices = [3, 6, 3, 7, 5, 7, 14]

// A near miss, in which Ashby and Crumb have each other's weights.
pub const lightest_swapped: Weights = [1, 10, 3, 11, 6, 7, 19]

// A wild guess, for a test that only needs some oath.
pub const all_nines: Weights = [9, 9, 9, 9, 9, 9, 9]

// Ways to play Newcomer 1, with each motion's supporters written by their initials. The first two
// settle every coalition, and the last leaves time for just one more motion.
pub const settling_motions: List<Text> = ["DEFG", "ABDG", "BCEFG"]

pub const clerks_motions: List<Text> = [
  "ABCDE", "ABCDF", "ABCEG", "ABDEF", "CEFG", "CDFG", "ABCDG", "DEFG", "ABDG", "ADEG", "BDEG",
]

pub const dawdling_motions: List<Text> = [
  "ABCD", "ABCE", "ABCF", "ABCG", "ABDEFG", "ACDE", "ACDF", "ACDG", "ACEF", "ACEG", "ACFG", "BDEFG",
  "ABDE", "ABDF", "ABEF", "ADEF", "ABEG",
]

const ascending: Weights = [1, 3, 4, 7, 8, 11, 20]

// A council that can be worked out by hand. G's 20 votes need 18 more. Leaving A out, the others
// get there by F with D or E, by F with both B and C, or by D and E with either B or C. No group of
// them holds just 17.
pub const sample = Puzzle {
  level: :old_hand,
  number: 1,
  charter: Charter { brass: ascending, threshold: 38 },
  held: ascending,
  prices: [1, 2, 2, 5, 6, 12, 9],
}

pub const one_to_seven = Charter { brass: [1, 2, 3, 4, 5, 6, 7], threshold: 17 }
