// How much a flash of a given geometry can hold.

part of ringstore

// The page format gives 32 bits to a page's count of zero bits.
const max_page_size = 1 << 29

// The pages that the keys, the names and one transaction share. That's all but three blocks: the
// label's, the spare, and the one that's being filled.
fn usable_pages(device: Geometry) -> Size {
  if device.block_count > 1 { space.capacity(data_blocks(device)) } else { 0 }
}

// The most keys that any opening of this flash can ask for. Each takes a page, and one page has to
// be left for a transaction to write.
fn max_keys(device: Geometry) -> Size { min(max(usable_pages(device) - 1, 0), max_key_count) }

// The most keys and names together, for an opening with this many keys. A name takes a page as a
// key does, but its slot also needs a number that no later opening could give to a key.
fn max_keys_and_names(device: Geometry, key_count: Size) -> Int {
  most_keys = max_keys(device)
  min(most_keys, key_count + max_slot_count(most_keys))
}
