// What the scan finds out about each key.

part of recovery

// Whether each key's history has its two highest versions on the flash.
spec fn describes(histories: [History], cells: [Cell]) -> Bool {
  has_keys_below(cells, histories.size)
    and every key, history in histories { history.describes(cells, key) }
}

spec fn History.describes(self, cells: [Cell], key: Int) -> Bool {
  (if @newest is some(found) { found.describes(cells, key) })
    and (if @previous is some(found) {
      found.describes(cells, key) and found.head.version < version_of(@newest)
    })
    and every cell in cells {
      if cell.page() is some(record) and record.key == key {
        (@newest is some(newest) and record.version == newest.head.version)
          or (@previous is some(previous) and record.version <= previous.head.version)
      }
    }
}

// Whether `address` has the first copy of this version, and `twin` has the last if there are more.
spec fn Found.describes(self, cells: [Cell], key: Int) -> Bool {
  last = @twin else @address
  cells.get(@address) is some(:whole(first))
    and first.key == key
    and first.version == @head.version
    and first.next_key == @head.next.key
    and first.next_version == @head.next.version
    and cells.get(last) is some(:whole(twin))
    and @twin != @address
    and twin.key == key
    and twin.version == @head.version
    and every at, cell in cells {
      if cell.page() is some(record) and record.key == key and record.version == @head.version {
        @address <= at <= last
      }
    }
}

// Whether each of these pages has a copy outside the block.
spec fn can_spare(geometry: Geometry, committed: [Found?], block: Int) -> Bool {
  every kept in committed {
    if kept is some(found) {
      block_at(geometry, found.address) != block
        or block_at(geometry, found.twin else found.address) != block
    }
  }
}
