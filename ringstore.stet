// A transactional store on flash, with no commit record. Each key holds one page's worth of bytes.
// A transaction's pages link into a ring, and it's committed as soon as the ring is closed.
//
//     var store = Store.open(key_count: 100)
//     store.commit([Write { key: 1, value: "" }, Write { key: 2, value: "MSKU 907032" }])
//     cargo = store.get(2)

pub module

import ./core/page { Page, Stamp }
import ./core/recovery
import ./core/space { Space }
import ./flash { Address, Flash, Geometry, PowerLost }

// The page format gives 32 bits to a key, and 32 to a page's count of zero bits.
const max_key_count = 1 << 32
const max_page_size = 1 << 29

pub data Write { key: Int, value: [u8] }

pub type Unrecoverable = recovery.Unrecoverable

pub type Problem =
  | bad_page_size(Size)
  | too_many_keys(Size)
  | no_such_key(Int)
  | repeated_key(Int)
  | value_too_large(Size)
  | too_many_writes(Size)
  | damaged_page(Int)
  | needs_recovery

Problem is Shown {
  fn text(self) -> Text {
    match self {
      :bad_page_size(size) => "a page needs {page.header_size} to {max_page_size} bytes, not {size}"
      :too_many_keys(limit) => "this flash has room for at most {limit} keys"
      :no_such_key(key) => "the store has no key {key}"
      :repeated_key(key) => "key {key} is written twice in one transaction"
      :value_too_large(limit) => "a value can have at most {limit} bytes"
      :too_many_writes(limit) => "a transaction can have at most {limit} writes"
      :damaged_page(key) => "the page of key {key} is damaged"
      :needs_recovery => "a commit was interrupted, so the store has to be opened again"
    }
  }
}

// Use a store only with the flash that it was opened on, and only until that's opened again.
pub unique type Store {
  pub readonly key_count: Size,
  pub readonly max_value_size: Size,
  // The room that's left for a transaction once every key has a value. So a store is never full.
  pub readonly max_writes: Size,
  space: Space,
  versions: List<u64>,
  is_interrupted: Bool = false,
}
  claim @space.addresses.size == @key_count and @versions.size == @key_count
  claim @key_count <= max_key_count and @key_count + @max_writes <= space.capacity(@space.geometry)
  // Between commits, a block is always spare.
  claim @is_interrupted or @space.is_ready()

// Opens the store on the flash, with the keys 0..key_count, and clears away any unfinished
// transaction. A blank flash is an empty store. A later call may ask for more keys.
pub fn Store.open(key_count: Size) -> Store fails Problem | Unrecoverable | PowerLost uses Flash {
  geometry = Flash.geometry()
  if not page.header_size <= geometry.page_size <= max_page_size {
    fail Problem.bad_page_size(geometry.page_size)
  }

  capacity = space.capacity(geometry)
  key_limit = min(max(capacity - 1, 0), max_key_count)
  if key_count > key_limit { fail Problem.too_many_keys(key_limit) }

  recovered = recovery.recover(geometry, key_count)
  Store {
    key_count,
    max_value_size: geometry.page_size - page.header_size,
    max_writes: capacity - key_count,
    space: recovered.space,
    versions: recovered.versions,
  }
}

// Reads a key's value from the flash, or returns none if it has never had one.
pub fn Store.get(self, key: Int) -> List<u8>? fails Problem | PowerLost uses Flash {
  if @is_interrupted { fail Problem.needs_recovery }
  if not 0 <= key < @key_count { fail Problem.no_such_key(key) }

  address = try @space.address_of(u32(key))
  var bytes = @page_buffer()
  Flash.read(address, edit bytes)
  found = page.decode(bytes) else fail Problem.damaged_page(key)
  expected = Stamp { key: u32(key), version: @versions[key] }
  if found.stamp != expected { fail Problem.damaged_page(key) }
  found.value
}

// Makes all of the writes or none of them. Once it returns, they survive any power failure.
//
// A Problem changes nothing. After PowerLost, open the store again and read it to learn whether the
// transaction committed.
pub fn Store.commit(edit self, writes: [Write]) fails Problem | PowerLost uses Flash {
  // There's no commit record.
  claim never uses Flash except [Space.make_room, Store.write_ring]
  claim if succeeds { Store.write_ring.calls.size == 1 }

  // Nothing is written between a power failure and the recovery from it.
  claim if fails PowerLost(_) { @is_interrupted }
  claim if old @is_interrupted { fails Problem(_) }
  claim if fails Problem(_) { Flash.program never called and Flash.erase never called }
  claim if fails Problem(_) { identical(self, old self) }

  if @refusal(writes) is some(problem) { fail problem }

  // If this stops partway, another commit could supersede a missing page, and so make the broken
  // ring look committed.
  @is_interrupted = true
  @space.make_room(writes.size)
  addresses = @write_ring(writes)

  // The old pages had to stay live until now, as recovery would have gone back to them.
  for at, write in writes {
    invariant @space.is_valid()
      and @space.room() >= 0
      and @space.is_mirrored()
      and @space.pending.map(draft => draft.address) == addresses[at..]
    invariant @space.geometry == (old @space).geometry and @space.addresses.size == @key_count

    @space.assign(u32(write.key), addresses[at])
    @versions[write.key] += 1
  }

  @is_interrupted = false
}

fn Store.refusal(self, writes: [Write]) -> Problem? {
  if @is_interrupted { return :needs_recovery }
  if writes.size > @max_writes { return :too_many_writes(@max_writes) }

  var keys = Set<Int>()
  for write in writes {
    if not 0 <= write.key < @key_count { return :no_such_key(write.key) }
    if write.value.size > @max_value_size { return :value_too_large(@max_value_size) }
    if keys.has(write.key) { return :repeated_key(write.key) }
    keys.add(write.key)
  }

  none
}

// Programs a page for each write, and returns their addresses.
fn Store.write_ring(edit self, writes: [Write]) -> List<Address> {
  proved require @is_interrupted and @space.is_ready() and @space.room() >= writes.size

  claim if succeeds { Flash.program.calls.size == writes.size }
  claim if succeeds {
    @space.is_valid()
      and @space.room() >= 0
      and @space.is_mirrored()
      and @space.pending.map(draft => draft.address) == result
      and result.size == writes.size
  }

  claim @space.geometry == (old @space).geometry

  var addresses = List<Address>(), bytes = @page_buffer()
  for at, write in writes {
    invariant @space.is_valid()
      and @space.room() >= writes.size - at
      and @space.is_mirrored()
      and @space.pending.map(draft => draft.address) == addresses
      and addresses.size == at
    invariant @space.geometry == (old @space).geometry
      and @space.addresses == (old @space).addresses

    stamp = @new_stamp(write.key)
    next = @new_stamp(writes[(at + 1) % writes.size].key)
    page.encode(Page { stamp, next, value: write.value }, edit bytes)
    addresses.push(@space.append(bytes))
  }

  addresses
}

fn Store.new_stamp(self, key: Int) -> Stamp { Stamp { key: u32(key), version: @versions[key] + 1 } }

fn Store.page_buffer(self) -> List<u8> { List.filled(page.header_size + @max_value_size, u8(0)) }
