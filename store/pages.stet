// Reads a record's page, and writes a transaction's ring of pages.

part of ringstore

// Reads the live page of a key or a slot.
fn Store.read_value(self, key: Int) -> List<u8>? {
  address = try @space.address_of(u32(key))
  var bytes = @page_buffer()
  Flash.read(device_address(@space.geometry, address), edit bytes)
  expected = @stamp(key)
  found = page.decode(bytes) else fail Problem.damaged_page(expected.key)
  if found.stamp != expected { fail Problem.damaged_page(expected.key) }
  found.value
}

// Writes one ring, and makes its pages the live ones.
fn Store.save(edit self, updates: [KeyUpdate]) {
  spec earlier = (old @space).pages
  spec ring = ring_for(earlier, updates)
  spec later = with_ring(earlier, ring)

  proved require @is_interrupted and @space.is_ready() and @can_write(updates)
  proved require updates.size <= pages_beside(@space.geometry, @space.pages)

  claim terminates
  claim identical(self, Store { ..old self, space: @space, versions: @versions })
  claim @space.geometry == (old @space).geometry
  claim has_applied(updates, earlier, later)
  claim if succeeds { @space.pages == later and @space.is_ready() }
  claim if succeeds { Store.write_ring.calls.size == 1 }
  claim before Store.write_ring(_, pages) { pages.size == updates.size }
  claim if succeeds and (old self).holds_its_pages() { @holds_its_pages() }
  claim if fails and (old self).holds_its_pages() {
    will_stand_for_either(@space.image(), earlier, later)
  } by {
    if @space.has_kept(old @space) { doubt_is_harmless(@space.image(), earlier, []) }
  }

  proof updates_form_a_ring(earlier, updates)
  @space.make_room(updates.size)
  proof if (old self).holds_its_pages() {
    copies_are_harmless(@space.image(), (old @space).image(), earlier, [])
  }

  addresses = @write_ring(updates)

  // The old pages had to stay live until now, as recovery would have gone back to them.
  spec written = @space
  for at, update in updates {
    invariant @space.is_valid() and @space.is_mirrored() and @space.room() >= 0
    invariant @space.image() == written.image() and @space.addresses.size == @key_count + @name_room
    invariant @space.pending == written.pending[at..]
      and @space.pages == with_ring(earlier, ring[..at])
    invariant are_current(@versions, @space.pages)

    prove @space.pages[update.key] == earlier[update.key]
    @space.assign(u32(update.key), addresses[at])
    @versions[update.key] += 1
  }
}

// Programs a page for each update, and returns their addresses.
fn Store.write_ring(edit self, updates: [KeyUpdate]) -> List<Address> {
  spec earlier = old @space
  spec ring = ring_for(earlier.pages, updates)
  spec later = with_ring(earlier.pages, ring)

  proved require @is_interrupted and @can_write(updates)
  proved require @space.is_ready() and @space.room() >= updates.size

  claim if succeeds { Flash.program.calls.size == updates.size }
  claim before Mirror.program(key_count: count) { count == old @key_count }
  claim identical(self, Store { ..old self, space: @space }) and @space.pages == earlier.pages
  claim is_start_of(ring, @space.pending) and @space.has_appended_to(earlier)
  claim if succeeds {
    @space.is_mirrored()
      and result.size == updates.size
      and @space.pending.map(draft => draft.address) == result
  }

  claim if (old self).holds_its_pages() {
    if succeeds {
      holds(@space.image(), later, [])
    } else {
      will_stand_for_either(@space.image(), earlier.pages, later)
    }
  } by {
    updates_form_a_ring(earlier.pages, updates)
    space.has_a_spare(@space)
    ring_is_atomic(
      @space.image(),
      earlier.image(),
      earlier.pages,
      ring,
      @space.pending,
      @space.spare(),
    )
    if succeeds {
      closed_ring_is_present(
        @space.image(),
        earlier.image(),
        earlier.pages,
        ring,
        @space.pending,
        @space.spare(),
      )
    }
  }

  var addresses = List<Address>(), bytes = @page_buffer()
  for at, update in updates {
    invariant is_start_of(ring, @space.pending) and @space.has_appended_to(earlier)
    invariant @space.is_mirrored() and @space.room() >= updates.size - at
    invariant @space.pending.map(draft => draft.address) == addresses and addresses.size == at

    stamp = @new_stamp(update.key)
    next = @new_stamp(updates[(at + 1) % updates.size].key)
    page.encode(Page { stamp, next, value: update.value }, edit bytes)
    prove cell_of(bytes, @key_count) == :whole(ring[at])
    addresses.push(@space.append(bytes, proof_only(@key_count)))
  }

  addresses
}

// The stamp that's on a key's live page.
fn Store.stamp(self, key: Int) -> Stamp {
  Stamp { key: renumber(u32(key), @key_count), version: @versions[key] }
}

fn Store.new_stamp(self, key: Int) -> Stamp { Stamp { ..@stamp(key), version: @versions[key] + 1 } }

fn Store.page_buffer(self) -> List<u8> { List.filled(page.header_size + @max_value_size, u8(0)) }
