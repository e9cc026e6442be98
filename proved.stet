// Imports the laws, so that they're proved with the package. Users can't import this file.
//
// A claim about one call or one type is written on it, and a law that spans several calls is in
// laws/. This is where to find them for each rule of NOTES.md:
//
//      1  Whole labels         is_within in names/domains.stet, which the claims of 8 and 9 use
//      2  Spelling             laws/spelling.stet and laws/round_trip.stet
//      3  No disguises         the types Host and Rule
//      4  No zero address      the type Destination
//      5  No lost port         laws/kept_ports.stet
//      6  No range as a name   the type Pattern
//      7  Whole lists          SuffixList.parse
//      8  Longest suffix       SuffixList.suffix and laws/owners.stet
//      9  Closest pattern      PatternTable.lookup and laws/lookups.stet
//     10  Bounds               outcome_stays_in_bounds in laws/lookups.stet
//     11  No conflicts         the type PatternTable, and PatternTable.add
//     12  Warnings             PatternTable.warnings and laws/warnings.stet
//     13  Hidden wildcards     PatternTable.hidden_wildcards and laws/hidden_wildcards.stet

import ./laws/hidden_wildcards
import ./laws/kept_ports
import ./laws/lookups
import ./laws/owners
import ./laws/round_trip
import ./laws/spelling
import ./laws/warnings
import ./names/hosts { Host }
import ./rules/tables { PatternTable }

// A generic function's claims are only proved if something calls it.
pub fn closest_outcome(patterns: PatternTable<Int>, host: Host) -> Int? {
  patterns.closest(host)?.outcome
}
