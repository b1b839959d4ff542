// Feature hashing, which gives each name a slot in the table of weights.
pub module

import siphash

// A snapshot of the largest table is built in memory. It's half a gigabyte, or three times that if
// the model is adaptive.
pub type SlotCount = Int where 1 <= it <= 1 << 26

// The key is fixed so that every run and every model agree on a name's slot. Changing it would
// scramble all saved models. It's the key of SipHash's published test vectors.
const key: [u8; 16] = [0, 1, 2, 3, 4, 5, 6, 7, 8, 9, 10, 11, 12, 13, 14, 15]

pub fn slot_of(name: [u8], slots: SlotCount) -> Size {
  claim result < slots

  Int(siphash.siphash(key, name) % u64(slots))
}

pub proof fn same_name_has_same_slot(name: [u8], other: [u8], slots: SlotCount) {
  require name == other
  claim slot_of(name, slots) == slot_of(other, slots)
}
