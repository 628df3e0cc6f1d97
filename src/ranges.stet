// Which values a number slot can still take, if a "where" pairs it with another.
part of reading

// The slot has this value, or it's still empty and the catalog allows the value there.
spec fn Reading.could_hold(self, catalog: Catalog, slot: Int, value: Value) -> Bool {
  if @value_in(slot) is some(given) { given == value } else { catalog.allows(@phrase, slot, value) }
}

// The catalog allows the value in this slot, and if that's half of a pair, it has a partner.
pub spec fn Reading.can_take(self, catalog: Catalog, slot: Int, value: Value) -> Bool {
  if not catalog.allows(@phrase, slot, value) { return false }

  pair = catalog.phrases[@phrase].pair else return true
  if slot == pair.low {
    any other: Value { value < other and @could_hold(catalog, pair.high, other) }
  } else if slot == pair.high {
    any other: Value { other < value and @could_hold(catalog, pair.low, other) }
  } else {
    true
  }
}

// Returns the values that can still work in a number slot, given the other half of any pair.
pub fn Reading.values_for(self, catalog: Catalog, slot: Int) -> Values? {
  claim every value: Value {
    (result is some(values) and values.has(value)) == @can_take(catalog, slot, value)
  }

  phrase = catalog.phrases[@phrase]
  own = try catalog.values_of(phrase.slots[slot])
  pair = phrase.pair else return own
  if slot == pair.low {
    own.below(@value_in(pair.high) else (try catalog.values_of(phrase.slots[pair.high])).to)
  } else if slot == pair.high {
    own.above(@value_in(pair.low) else (try catalog.values_of(phrase.slots[pair.low])).from)
  } else {
    own
  }
}

// Returns the value in one half of the phrase's pair, while the other half is still empty.
pub fn Reading.unpaired_value(self, catalog: Catalog) -> Value? {
  pair = try catalog.phrases[@phrase].pair
  match (@value_in(pair.low), @value_in(pair.high)) {
    (some(value), none) | (none, some(value)) => value
    else => none
  }
}
