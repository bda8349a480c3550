// A name's record is kept in a slot, which the rest of core/ treats as one more key. A slot
// outlives its names, so its versions never start again, however many names pass through it.
//
// In memory, the slots follow the caller's keys. On the flash they count down from the largest key
// that a page can hold, so that neither kind moves when a store is opened with more of the other.
//
//     in memory      0  1  ...  99   100         101         102
//     on the flash   0  1  ...  99   0xffffffff  0xfffffffe  0xfffffffd

import ./page { Stamp }

// The page format gives 32 bits to a key.
pub const max_key_count = 1 << 32

// Turns a key in memory into the one on the flash, or back again.
pub fn renumber(key: u32, key_count: Size) -> u32 {
  if key < key_count { key } else { u32(key_count + (max_key_count - 1 - Int(key))) }
}

pub fn renumber_stamp(stamp: Stamp, key_count: Size) -> Stamp {
  Stamp { ..stamp, key: renumber(stamp.key, key_count) }
}

// The most slots that a flash can have, if no later opening is to take one for a key. It only
// limits a flash of more than 2^31 pages.
pub fn max_slot_count(most_keys: Size) -> Int { max_key_count - most_keys }

// Whether a key from the flash is a slot's. It can be wrong on such a flash, so it's only for the
// wording of errors.
pub fn looks_like_slot(key: Int) -> Bool { key >= max_key_count / 2 }
