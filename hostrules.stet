// Matches host names from the right, by whole labels.

pub module

import ./names/hosts

pub type Host = hosts.Host
pub type HostError = hosts.HostError
