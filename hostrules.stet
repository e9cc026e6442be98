// Matches host names from the right, by whole labels, against exact, wildcard and exception rules.
//
// A Host is a name in its normal form, and a SuffixList finds the part of it that one owner
// registered. A Destination is a Host or an IP address, with any port, and a PatternTable picks the
// outcome of its closest pattern. README.md has examples.

pub module

import ./destinations/destinations
import ./destinations/ports
import ./names/hosts
import ./rules/pattern_errors
import ./rules/patterns
import ./rules/rules
import ./rules/suffixes
import ./rules/tables
import ./rules/warnings

pub type Host = hosts.Host
pub type HostError = hosts.HostError
pub type Destination = destinations.Destination
pub type DestinationError = destinations.DestinationError
pub type Target = destinations.Target
pub type Port = ports.Port
pub type PortRange = ports.PortRange
pub type Rule = rules.Rule
pub type RuleKind = rules.Kind
pub type SuffixList = suffixes.SuffixList
pub type ListError = suffixes.ListError
pub type LineProblem = suffixes.LineProblem
pub type EmptyList = suffixes.EmptyList
pub type Split = suffixes.Split
pub type PatternTable<Outcome: Owned> = tables.PatternTable<Outcome>
pub type Entry<Outcome: Owned> = tables.Entry<Outcome>
pub type Pattern = patterns.Pattern
pub type HostPart = patterns.HostPart
pub type PatternError = pattern_errors.PatternError
pub type PatternProblem = pattern_errors.PatternProblem
pub type Warning = warnings.Warning
pub type HiddenWildcard = tables.HiddenWildcard
