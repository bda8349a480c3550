test "a slot's key on the flash doesn't depend on the number of keys" {
  key_count = each(0, 100, 200)
  expect renumber(u32(key_count), key_count) == 0xffff_ffff
  expect renumber(u32(key_count + 2), key_count) == 0xffff_fffd
}

test "renumbering undoes itself, and leaves the caller's keys alone" (key: u32, key_count: u32) {
  expect renumber(renumber(key, key_count), key_count) == key
  expect key >= key_count or renumber(key, key_count) == key
}
