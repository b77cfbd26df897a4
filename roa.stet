// Computes the smallest set of route origin authorizations (ROAs) that covers what a network
// announces, and nothing else.

pub module

must be proved
must only panic explicitly

import ./prefix

pub type BadPrefix = prefix.BadPrefix
pub type Family = prefix.Family
pub type Length = prefix.Length
pub type Prefix = prefix.Prefix
