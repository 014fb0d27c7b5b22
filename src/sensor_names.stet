// Finds a sensor by its name, as a vector of text spells it.

pub const max_name_bytes = 16

// The two words that begin with a name, with zeros in place of the bytes that follow it.
pub data Key { front: u64, back: u64 }

// Keeps a word's first `bits` bits, if any.
inline fn first_bits(word: u64, bits: Int) -> u64 {
  if bits >= 64 { word } else { word & ~(u64.max_value() <<% (max(bits, 0) & 63)) }
}

// Each byte is changed so that only a comma would become zero, and no name in the table has one.
pub inline fn Key.new(front: u64, back: u64, size: Int) -> Key {
  commas = u64(',') * 0x0101_0101_0101_0101
  Key {
    front: first_bits(front ^ commas, size <<% 3),
    back: first_bits(back ^ commas, (size -% 8) <<% 3),
  }
}

pub inline fn Key.hash(self) -> u32 {
  u32.wrap((((@front ^ (@front >> 32)) +% @back +% (@back >> 29)) *% 0x9e37_79b9_7f4a_7c15) >> 40)
}

// A hash table of the sensors' places in the line, by name.
pub type Names { slots: List<Slot> } where slots.size.is_power_of_two()

type Slot { key: Key, place: Int }

const empty_slot = Slot { key: Key { front: 0, back: 0 }, place: -1 }

// Returns the slot that has the key, or the empty one where it would go.
fn find_slot(slots: [Slot], key: Key) -> Size {
  var at = Int(key.hash()) % slots.size
  while slots[at].key != key and slots[at].place >= 0 { at = (at + 1) % slots.size }
  at
}

// Leaves out the names that a simple row can't spell.
pub fn Names.new(names: [Text]) -> Names {
  // The table is sparse, since a collision costs a mispredicted branch on many rows.
  var slots = List.filled(1 << max(12, (4 * names.size).bit_width()), empty_slot)
  for place, name in names {
    if name.size > max_name_bytes or name.has(',') or name.has('"') { continue }
    padded = concat([name, " ".repeat(max_name_bytes)])
    key = Key.new(padded.load_le64(0), padded.load_le64(8), name.size)
    slots[find_slot(slots, key)] = Slot { key, place }
  }

  Names { slots }
}

// Returns -1 if there's no such name.
pub inline fn Names.place_of(self, key: Key, hash: u32) -> Int {
  slot = @slots[Int(hash) & (@slots.size - 1)]
  if ((slot.key.front ^ key.front) | (slot.key.back ^ key.back)) == 0 { return slot.place }
  @slots[find_slot(@slots, key)].place
}
