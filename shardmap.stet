// An ordered map that's divided into key ranges, which split and merge by weight and traffic.

pub module

import ./keyspace

pub type Edge<K: Key + Ordered + Copy + Owned> = keyspace.Edge<K>
pub type KeyRange<K: Key + Ordered + Copy + Owned> = keyspace.KeyRange<K>
