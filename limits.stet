// The load on a shard, and the rules that say when it's too much or too little.

pub type Amount = Int where it >= 0

pub data Load {
  weight: Amount = 0,        // The total weight of the entries.
  traffic: Amount = 0,       // Requests in this period.
  last_traffic: Amount = 0,  // Requests in the period before.
}

// Whether the two loads can be added without overflow.
internal fn Load.can_take(self, other: Load) -> Bool {
  @weight <= Int.max_value() - other.weight
    and @traffic <= Int.max_value() - other.traffic
    and @last_traffic <= Int.max_value() - other.last_traffic
}

pub fn Load.plus(self, other: Load) -> Load {
  require @can_take(other)

  Load {
    weight: @weight + other.weight,
    traffic: @traffic + other.traffic,
    last_traffic: @last_traffic + other.last_traffic,
  }
}

internal fn Load.minus(self, part: Load) -> Load {
  proved require @is_at_least(part)

  Load {
    weight: @weight - part.weight,
    traffic: @traffic - part.traffic,
    last_traffic: @last_traffic - part.last_traffic,
  }
}

pub spec fn Load.is_at_least(self, other: Load) -> Bool {
  @weight >= other.weight and @traffic >= other.traffic and @last_traffic >= other.last_traffic
}

// A shard that's over the upper limit splits. One that's at or under the lower limit may merge.
pub data Bounds { lower: Amount, upper: Amount } where lower <= upper

pub data Limits {
  weight: Bounds,
  traffic: Bounds? = none,  // In requests per period. With none, requests aren't counted.
}

pub type Measure = weight | traffic

internal fn Load.amount(self, measure: Measure) -> Amount {
  match measure {
    :weight => @weight
    :traffic => @traffic
  }
}

// The amount that balancing goes by. The traffic of two periods may not fit in an Int.
internal fn Load.to_balance(self, measure: Measure) -> u64 {
  match measure {
    :weight => u64(@weight)
    :traffic => u64(@traffic) + u64(@last_traffic)
  }
}

pub spec fn Limits.are_met_by(self, load: Load) -> Bool {
  load.weight <= @weight.upper
    and (if @traffic is some(bounds) { load.traffic <= bounds.upper } else { true })
}

pub spec fn Limits.find_quiet(self, load: Load) -> Bool {
  load.weight <= @weight.lower
    and if @traffic is some(bounds) {
      load.traffic <= bounds.lower and load.last_traffic <= bounds.lower
    } else {
      true
    }
}

// Two neighbors are due to merge if both are quiet, and together they're within the upper limits.
pub spec fn Limits.call_for_merging(self, left: Load, right: Load) -> Bool {
  @find_quiet(left)
    and @find_quiet(right)
    and left.weight + right.weight <= @weight.upper
    and if @traffic is some(bounds) {
      left.traffic + right.traffic <= bounds.upper
        and left.last_traffic + right.last_traffic <= bounds.upper
    } else {
      true
    }
}

// Says which upper limit the load is over, if any. If it's over both, weight comes first.
internal fn Limits.exceeded_by(self, load: Load) -> Measure? {
  claim (result is none) == @are_met_by(load)
  claim (result == :weight) == (load.weight > @weight.upper)

  if load.weight > @weight.upper { return :weight }
  if @traffic is some(bounds) and load.traffic > bounds.upper { return :traffic }
  none
}

// Whether two neighbors are both quiet, and would be within the upper limits together. The last
// period counts too, or else every shard would look quiet at the start of a new one.
internal fn Limits.allow_merging(self, left: Load, right: Load) -> Bool {
  claim result == @call_for_merging(left, right)

  if not @weight.allow_merging(left.weight, right.weight) { return false }
  bounds = @traffic else return true
  bounds.allow_merging(left.traffic, right.traffic)
    and bounds.allow_merging(left.last_traffic, right.last_traffic)
}

fn Bounds.allow_merging(self, left: Amount, right: Amount) -> Bool {
  left <= @lower and right <= @lower and left <= @upper - right
}
