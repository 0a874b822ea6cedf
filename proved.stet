// Generic code is proved for the types that it's used with, so this file uses all of the map, with
// keys of Int and of Text. The package's users can't import it.

import ./groups { Groups }
import ./keyspace { KeyRange }

pub fn use_groups(edit groups: Groups<Int>, a: Int, b: Int) {
  groups = Groups.new()
  if a <= b { groups.add(a, b) }
  _ = groups.remove(a, b)
  _ = groups.is_unit(groups.unit_around(a))
}
