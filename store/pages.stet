// Reads a record's page, and writes a transaction's ring of pages.

part of ringstore

// Reads the live page of a key or a slot.
fn Store.read_value(self, key: Int) -> List<u8>? {
  address = try @space.address_of(u32(key))
  var bytes = @page_buffer()
  Flash.read(device_address(@space.geometry, address), edit bytes)
  expected = @stamp(key)
  found = page.decode(bytes) else fail Problem.damaged_page(expected.key)
  if found.stamp != expected { fail Problem.damaged_page(expected.key) }
  found.value
}

// Writes one ring, and makes its pages the live ones.
fn Store.save(edit self, writes: [Update]) {
  spec earlier = (old @space).pages
  spec ring = ring_for(earlier, writes)
  spec later = with_ring(earlier, ring)

  proved require @is_interrupted and @space.is_ready() and @can_write(writes)
  proved require writes.size <= pages_beside(@space.geometry, @space.pages)

  claim terminates
  claim identical(self, Store { ..old self, space: @space, versions: @versions })
  claim @space.geometry == (old @space).geometry
  claim has_applied(writes, earlier, later)
  claim if succeeds { @space.pages == later and @space.is_ready() }
  claim if succeeds { Store.write_ring.calls.size == 1 }
  claim before Store.write_ring(_, pages) { pages.size == writes.size }
  claim if succeeds and (old self).holds_its_pages() { @holds_its_pages() }
  claim if fails and (old self).holds_its_pages() {
    will_stand_for_either(@space.image(), earlier, later)
  } by {
    if @space.has_kept(old @space) { doubt_is_harmless(@space.image(), earlier, []) }
  }

  proof writes_form_a_ring(earlier, writes)
  @space.make_room(writes.size)
  proof if (old self).holds_its_pages() {
    copies_are_harmless(@space.image(), (old @space).image(), earlier, [])
  }

  addresses = @write_ring(writes)

  // The old pages had to stay live until now, as recovery would have gone back to them.
  spec written = @space
  for at, write in writes {
    invariant @space.is_valid() and @space.is_mirrored() and @space.room() >= 0
    invariant @space.image() == written.image() and @space.addresses.size == @key_count + @name_room
    invariant @space.pending == written.pending[at..]
      and @space.pages == with_ring(earlier, ring[..at])
    invariant are_current(@versions, @space.pages)

    prove @space.pages[write.key] == earlier[write.key]
    @space.assign(u32(write.key), addresses[at])
    @versions[write.key] += 1
  }
}

// Programs a page for each write, and returns their addresses.
fn Store.write_ring(edit self, writes: [Update]) -> List<Address> {
  spec earlier = old @space
  spec ring = ring_for(earlier.pages, writes)
  spec later = with_ring(earlier.pages, ring)

  proved require @is_interrupted and @can_write(writes)
  proved require @space.is_ready() and @space.room() >= writes.size

  claim if succeeds { Flash.program.calls.size == writes.size }
  claim before Mirror.program(key_count: count) { count == old @key_count }
  claim identical(self, Store { ..old self, space: @space }) and @space.pages == earlier.pages
  claim is_start_of(ring, @space.pending) and @space.has_appended_to(earlier)
  claim if succeeds {
    @space.is_mirrored()
      and result.size == writes.size
      and @space.pending.map(draft => draft.address) == result
  }

  claim if (old self).holds_its_pages() {
    if succeeds {
      holds(@space.image(), later, [])
    } else {
      will_stand_for_either(@space.image(), earlier.pages, later)
    }
  } by {
    writes_form_a_ring(earlier.pages, writes)
    space.has_a_spare(@space)
    ring_is_atomic(
      @space.image(),
      earlier.image(),
      earlier.pages,
      ring,
      @space.pending,
      @space.spare(),
    )
    if succeeds {
      closed_ring_is_present(
        @space.image(),
        earlier.image(),
        earlier.pages,
        ring,
        @space.pending,
        @space.spare(),
      )
    }
  }

  var addresses = List<Address>(), bytes = @page_buffer()
  for at, write in writes {
    invariant is_start_of(ring, @space.pending) and @space.has_appended_to(earlier)
    invariant @space.is_mirrored() and @space.room() >= writes.size - at
    invariant @space.pending.map(draft => draft.address) == addresses and addresses.size == at

    stamp = @new_stamp(write.key)
    next = @new_stamp(writes[(at + 1) % writes.size].key)
    page.encode(Page { stamp, next, value: write.value }, edit bytes)
    prove cell_of(bytes, @key_count) == :whole(ring[at])
    addresses.push(@space.append(bytes, proof_only(@key_count)))
  }

  addresses
}

// The stamp that's on a key's live page.
fn Store.stamp(self, key: Int) -> Stamp {
  Stamp { key: renumber(u32(key), @key_count), version: @versions[key] }
}

fn Store.new_stamp(self, key: Int) -> Stamp { Stamp { ..@stamp(key), version: @versions[key] + 1 } }

fn Store.page_buffer(self) -> List<u8> { List.filled(page.header_size + @max_value_size, u8(0)) }
