// What makes the index's tree valid.
part of zones

pub spec fn Zones.is_valid(self) -> Bool { @root.is_valid() }

spec fn Node.is_valid(self) -> Bool {
  fork = @fork else return @height == 0
  @ends == fork.ends()
    and @has_side(fork.low, false)
    and @has_side(fork.high, true)
    and fork.low.is_valid()
    and fork.high.is_valid()
}

spec fn Node.has_side(self, side: Node, high: Bool) -> Bool {
  side.height < @height
    and parting_height(side.key, @key) <= @height
    and is_high(side.key, @height) == high
}

spec fn Node.get(self, key: Key) -> Ends? {
  if parting_height(key, @key) > @height { return none }
  fork = @fork else return @ends
  if is_high(key, @height) { fork.high.get(key) } else { fork.low.get(key) }
}

spec fn Node.has_changed(self, before: Node, key: Key, to: Ends?) -> Bool {
  every other: Key {
    @get(other) == if other == key { to } else { before.get(other) }
  }
}

proof fn ends_are_highest(node: Node, zone: Zone) {
  require node.is_valid()
  claim every key: Key {
    if node.get(key) is some(ends) { ends[Int(zone)] <= node.ends[Int(zone)] }
  }

  if node.fork is some(fork) {
    ends_are_highest(fork.low, zone)
    ends_are_highest(fork.high, zone)
  }
}

proof fn sides_are_kept(node: Node) {
  require node.is_valid()
  claim if node.fork is some(fork) {
    every key: Key {
      (fork.low.get(key) is none or node.get(key) == fork.low.get(key))
        and (fork.high.get(key) is none or node.get(key) == fork.high.get(key))
    }
  }

  if node.fork is some(fork) {
    side_is_inside(node.key, node.height, fork.low.key, fork.low.height)
    side_is_inside(node.key, node.height, fork.high.key, fork.high.height)
  }
}

proof fn sides_are_ordered(node: Node) {
  require node.is_valid()
  claim if node.fork is some(fork) {
    every a: Key {
      every b: Key {
        if fork.low.get(a) is not none and fork.high.get(b) is not none { a.first <= b.first }
      }
    }
  }

  if node.fork is some(fork) {
    side_is_inside(node.key, node.height, fork.low.key, fork.low.height)
    side_is_inside(node.key, node.height, fork.high.key, fork.high.height)
    prove every a: Key {
      every b: Key {
        if fork.low.get(a) is not none and fork.high.get(b) is not none { a.first <= b.first }
      }
    } by {
      partings_nest(a, b, node.key)
      keys_part(a, b, node.height)
    }
  }
}

// Every key that belongs below one side of a fork belongs below the fork, and goes that way.
proof fn side_is_inside(key: Key, height: Height, side_key: Key, side_height: Height) {
  require side_height < height and parting_height(side_key, key) <= height
  claim every other: Key {
    if parting_height(other, side_key) <= side_height {
      parting_height(other, key) <= height and is_high(other, height) == is_high(side_key, height)
    }
  } by {
    partings_nest(other, side_key, key)
    keys_part(other, side_key, height)
  }
}

// Two keys go the same way above the height at which they part, and different ways there.
proof fn keys_part(a: Key, b: Key, height: Height) {
  require parting_height(a, b) <= height and height > 0
  claim (is_high(a, height) == is_high(b, height)) == (parting_height(a, b) < height)
  claim if is_high(b, height) and not is_high(a, height) { a.first <= b.first }

  if height > serial_bits {
    words_part(u64(a.first), u64(b.first), height - serial_bits)
  } else {
    words_part(u64.wrap(a.serial), u64.wrap(b.serial), height)
  }
}

proof fn partings_nest(a: Key, b: Key, c: Key) {
  claim parting_height(a, c) <= max(parting_height(a, b), parting_height(b, c))
  claim parting_height(a, b) <= max(parting_height(a, c), parting_height(b, c))

  widths_nest(u64(a.first), u64(b.first), u64(c.first))
  widths_nest(u64.wrap(a.serial), u64.wrap(b.serial), u64.wrap(c.serial))
}

proof fn words_part(a: u64, b: u64, width: Int) {
  require 1 <= width <= 64 and parting_width(a, b) <= width
  claim (is_set(a, width - 1) == is_set(b, width - 1)) == (parting_width(a, b) < width) by bits
  claim if is_set(b, width - 1) and not is_set(a, width - 1) { a <= b } by bits
}

proof fn widths_nest(a: u64, b: u64, c: u64) {
  claim parting_width(a, c) <= max(parting_width(a, b), parting_width(b, c)) by bits
  claim parting_width(a, b) <= max(parting_width(a, c), parting_width(b, c)) by bits
}
