// An ordered map that's divided into key ranges, which split and merge by weight and traffic.

pub module

import ./directory
import ./keyspace
import ./limits

pub type Edge<K: Key + Ordered + Copy + Owned> = keyspace.Edge<K>
pub type KeyRange<K: Key + Ordered + Copy + Owned> = keyspace.KeyRange<K>
pub type Amount = limits.Amount
pub type Bounds = limits.Bounds
pub type Limits = limits.Limits
pub type Load = limits.Load
pub type Correction<K: Key + Ordered + Copy + Owned> = directory.Correction<K>
pub type Directory<K: Key + Ordered + Copy + Owned> = directory.Directory<K>
pub type Listing<K: Key + Ordered + Copy + Owned> = directory.Listing<K>
pub type Route = directory.Route
pub type ShardId = directory.ShardId
pub type Version = directory.Version
