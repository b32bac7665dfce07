// What makes the index's tree valid.
part of zones

pub spec fn Zones.is_valid(self) -> Bool { @root.is_valid() }

spec fn Node.is_valid(self) -> Bool {
  fork = @fork else return @height == 0
  @ends == fork.ends()
    and @has_side(fork.low, false)
    and @has_side(fork.high, true)
    and fork.low.is_valid()
    and fork.high.is_valid()
}

spec fn Node.has_side(self, side: Node, high: Bool) -> Bool {
  side.height < @height
    and parting_height(side.key, @key) <= @height
    and is_high(side.key, @height) == high
}

spec fn Node.get(self, key: Key) -> Ends? {
  if parting_height(key, @key) > @height { return none }
  fork = @fork else return @ends
  if is_high(key, @height) { fork.high.get(key) } else { fork.low.get(key) }
}

spec fn Node.has_changed(self, before: Node, key: Key, to: Ends?) -> Bool {
  every other: Key {
    @get(other) == if other == key { to } else { before.get(other) }
  }
}

proof fn ends_are_highest(node: Node, zone: Zone) {
  require node.is_valid()
  claim every key: Key {
    if node.get(key) is some(ends) { ends[Int(zone)] <= node.ends[Int(zone)] }
  }

  if node.fork is some(fork) {
    ends_are_highest(fork.low, zone)
    ends_are_highest(fork.high, zone)
  }
}

// Where any other key parts from two keys, and which way it goes where they part.
proof fn partings_nest(a: Key, b: Key) {
  claim are_placed(a, b, a) and are_placed(a, b, b) by {
    three_keys(a, b, a)
    three_keys(a, b, b)
  }

  claim every other: Key { are_placed(a, b, other) } by { three_keys(a, b, other) }
  claim every height: Height {
    if parting_height(a, b) < height { is_high(a, height) == is_high(b, height) }
  } by {
    two_keys(a, b, height)
  }
}

spec fn are_placed(a: Key, b: Key, c: Key) -> Bool {
  parting_height(a, b) == parting_height(b, a)
    and parting_height(c, a) <= max(parting_height(c, b), parting_height(a, b))
    and parting_height(c, b) <= max(parting_height(c, a), parting_height(a, b))
}

proof fn sides_are_ordered(key: Key, height: Height) {
  claim every a: Key {
    every b: Key {
      if parting_height(a, key) <= height
          and parting_height(b, key) <= height
          and not is_high(a, height)
          and is_high(b, height) {
        a.first <= b.first
      }
    }
  } by {
    three_keys(b, key, a)
    two_keys(a, b, height)
  }
}

proof fn go_alike(key: Key, height: Height) {
  claim every other: Key {
    (parting_height(other, key) > height
      or height == 0
      or (is_high(other, height) == is_high(key, height)) == (parting_height(other, key) < height))
  } by {
    two_keys(other, key, height)
  }
}

proof fn two_keys(a: Key, b: Key, height: Height) {
  claim parting_height(a, b) == parting_height(b, a)
  claim (parting_height(a, b) == 0) == (a == b)
  claim if parting_height(a, b) < height { is_high(a, height) == is_high(b, height) }
  claim if parting_height(a, b) == height and height > 0 {
    is_high(a, height) != is_high(b, height)
  }

  claim if parting_height(a, b) == height and is_high(b, height) { a.first <= b.first }
}

proof fn three_keys(a: Key, b: Key, c: Key) { claim are_placed(a, b, c) }
