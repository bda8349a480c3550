// Three slots, of which the middle one has "B".
fn sample() -> Index {
  var index = Index.new()
  bytes = entry.encode(Entry { name: "B", value: "" })
  expect index.add_slot(none) and index.add_slot(bytes[..]) and index.add_slot(none)
  index.finish_adding()
  index
}

fn setting(name: [u8]) -> NameUpdate { NameUpdate { name, value: "new" } }

fn removing(name: [u8]) -> NameUpdate { NameUpdate { name, value: none } }

test "a name keeps its slot, and a new one gets the lowest" {
  var index = sample()
  expect index.place([setting("A"), setting("B")]).keys() == [0, 1]
  expect index.slot_of("A") == 0 and index.slot_of("B") == 1 and index.slot_of("C") is none
}

test "a new name takes over the slot of one that's removed after it" {
  var index = sample()
  placement = index.place([setting("A"), removing("B"), removing("C")])
  expect placement.size == 1 and placement[1] == entry.encode(Entry { name: "A", value: "new" })
  expect index.slot_of("B") is none
}

test "only a name that's held makes room by being removed" {
  three = [setting("X"), setting("Y"), setting("Z")]
  expect sample().has_room_for(three[..2] + [setting("B")])
  expect sample().has_room_for(three + [removing("B")])
  expect not sample().has_room_for(three + [removing("C")])
}

test "a name can't be in two slots" {
  var index = sample()
  bytes = entry.encode(Entry { name: "B", value: "other" })
  expect not index.add_slot(bytes[..])
}

test "the index counts just the pages that placing its updates then takes" {
  var index = sample(), updates = List<NameUpdate>()
  for name in ["A", "B", "C"] { updates.extend(each([], [setting(name)], [removing(name)])) }

  pages = index.page_count(updates)
  expect index.place(updates).size == pages
}
