// What the flash holds, as far as the proofs know. Every program and erase goes through a Mirror,
// which notes its effect. None of the notes is kept at run time.
//
// This file is all that the proofs assume of the device: that it holds what its Mirror says.
// Each page that it needs takes one call of reads.stet, which says when a read is believed.

import ../flash { Address, Block, Flash, Geometry }
import ./page { Header }
import ./reads { Reading, read_whole, read_whole_or_blank }
import ./slots { renumber }

// The device's first block is the label's. The store's pages go in the others, which are the only
// ones that a Mirror or its callers know of, and which they number from 0.
pub fn data_blocks(device: Geometry) -> Geometry {
  require device.block_count > 1

  Geometry { ..device, block_count: device.block_count - 1 }
}

pub fn device_address(geometry: Geometry, address: Address) -> Address {
  geometry.pages_per_block + address
}

// What a whole page says, with its keys numbered as they are in memory.
pub spec data Record { key: Int, version: Int, next_key: Int, next_version: Int, value: List<u8>? }

pub spec fn record_in(bytes: [u8], key_count: Size) -> Record? {
  found = try page.decode(bytes)
  Record {
    key: renumber(found.stamp.key, key_count),
    version: found.stamp.version,
    next_key: renumber(found.next.key, key_count),
    next_version: found.next.version,
    value: found.value,
  }
}

// An `unreadable` page is blank or torn, and only an `erased` one may be programmed. A `doubtful`
// one lost power while it was programmed or erased. By `page.torn_page_is_rejected`, it's either
// whole or unreadable.
pub spec type Cell = erased | unreadable | whole(Record) | doubtful(Record)

// The page that a scan might find here.
pub spec fn Cell.page(self) -> Record? {
  match self {
    :whole(record) | :doubtful(record) => record
    :erased | :unreadable => none
  }
}

pub spec fn Cell.record(self) -> Record {
  require self is :whole(_)

  :whole(record) = self else never
  record
}

pub spec fn Cell.in_doubt(self) -> Cell {
  if @page() is some(record) { :doubtful(record) } else { :unreadable }
}

pub spec fn cell_of(bytes: [u8], key_count: Size) -> Cell {
  if record_in(bytes, key_count) is some(record) { :whole(record) } else { :unreadable }
}

pub spec fn block_at(geometry: Geometry, address: Int) -> Int { address / geometry.pages_per_block }

// A whole flash, with a cell for each address.
pub spec data Image { geometry: Geometry, cells: List<Cell> }

// Whether every page that has been surveyed, or read since, is as it is in this image.
pub spec fn was_found(image: Image, key_count: Size) -> Bool {
  (every Mirror.survey(_, _, address, bytes) returned _ {
    image.cells.get(address) == cell_of(bytes, key_count)
  })
    and every read_surveyed(_, address, bytes) returned _ {
      image.cells.get(address) == cell_of(bytes, key_count)
    }
}

// The same, of every read.
pub spec fn reads_agree_with(image: Image, key_count: Size) -> Bool {
  every Flash.read(at, bytes) returned _ {
    image.cells.get(at - image.geometry.pages_per_block) == cell_of(bytes, key_count)
  }
}

// It can't be copied, and a new one can't write until it has surveyed the flash. Otherwise a write
// could be noted in one mirror while the claims spoke of another.
pub unique type Mirror { pub readonly cells: ProofOnly<List<Cell>> = proof_only([]) }

pub fn Mirror.new() -> Mirror { Mirror {} }

// Reads the first page that the mirror doesn't have yet.
pub fn Mirror.survey(
  edit self,
  geometry: Geometry,
  address: Address,
  edit bytes: [u8],
  key_count: ProofOnly<Size>,
) -> Reading {
  proved require address == @cells.size

  claim never uses Flash except [read_whole_or_blank]
  claim read_whole_or_blank.calls.size == 1 and if succeeds { read_whole_or_blank returned _ }
  claim if succeeds { @cells == old @cells + [cell_of(bytes, key_count)] }
  claim if succeeds { result.describes(bytes) }
  claim if succeeds {
    last Flash.read(at, found) returned _
      and at == geometry.pages_per_block + address
      and found == bytes
  }

  reading = read_whole_or_blank(device_address(geometry, address), edit bytes)
  @cells = proof_only(@cells + [cell_of(bytes, key_count)])
  reading
}

// Reads a page that the survey found whole, before anything has been written.
pub fn read_surveyed(geometry: Geometry, address: Address, edit bytes: [u8]) -> Header? {
  claim never uses Flash except [read_whole]
  claim read_whole.calls.size == 1 and if succeeds { read_whole returned _ }
  claim if succeeds { result == page.decode(bytes)?.header() }
  claim if succeeds {
    last Flash.read(at, found) returned _
      and at == geometry.pages_per_block + address
      and found == bytes
  }

  read_whole(device_address(geometry, address), edit bytes)
}

pub fn Mirror.program(
  edit self,
  geometry: Geometry,
  address: Address,
  bytes: [u8],
  key_count: ProofOnly<Size>,
) {
  proved require @cells.get(address) == Cell.erased and cell_of(bytes, key_count) is :whole(_)

  claim never uses Flash.erase
  claim Flash.program.calls.size == 1 and if succeeds { Flash.program returned _ }
  claim before Flash.program(at, written) {
    at == geometry.pages_per_block + address and written == bytes
  }

  claim @cells == (old @cells).with_item_at(
    address,
    if succeeds { cell_of(bytes, key_count) } else { cell_of(bytes, key_count).in_doubt() },
  )

  @cells = proof_only(@cells.with_item_at(address, cell_of(bytes, key_count).in_doubt()))
  Flash.program(device_address(geometry, address), bytes)
  @cells = proof_only(@cells.with_item_at(address, cell_of(bytes, key_count)))
}

// Reads a whole page into `buffer`, and programs it somewhere else. One that has decayed is copied
// as it is.
pub fn Mirror.duplicate(
  edit self,
  geometry: Geometry,
  from: Address,
  to: Address,
  edit buffer: [u8],
) {
  proved require @cells.get(from) is some(:whole(_)) and @cells.get(to) == Cell.erased

  claim before Flash.program(at, written) {
    at == geometry.pages_per_block + to
      and last Flash.read(source, found) returned _
      and source == geometry.pages_per_block + from
      and found == written
  }

  claim never uses Flash except [read_whole, Flash.program]
  claim before Flash.program(_, _) { read_whole.calls.size == 1 and read_whole returned _ }
  claim never uses Flash.erase
  claim Flash.program.calls.size <= 1 and if succeeds { Flash.program returned _ }
  claim @cells == (old @cells).with_item_at(
    to,
    if succeeds { (old @cells)[from] } else { (old @cells)[from].in_doubt() },
  )

  @cells = proof_only(@cells.with_item_at(to, @cells[from].in_doubt()))
  _ = read_whole(device_address(geometry, from), edit buffer)
  Flash.program(device_address(geometry, to), buffer)
  @cells = proof_only(@cells.with_item_at(to, @cells[from]))
}

pub fn Mirror.erase(edit self, geometry: Geometry, block: Block) {
  proved require @cells.size == geometry.pages_per_block * geometry.block_count

  claim never uses Flash.program
  claim Flash.erase.calls.size == 1 and Flash.erase(block + 1) called
  claim if succeeds { Flash.erase returned _ }
  claim @cells.size == old @cells.size
  claim every at, cell in old @cells {
    @cells[at]
      == if block_at(geometry, at) != block {
        cell
      } else if succeeds {
        :erased
      } else {
        cell.in_doubt()
      }
  }

  spec earlier = @cells
  @cells = proof_only(
    range_list(0, earlier.size)
      .map(at => if block_at(geometry, at) == block { earlier[at].in_doubt() } else { earlier[at] })
  )
  Flash.erase(block + 1)
  @cells = proof_only(
    range_list(0, earlier.size)
      .map(at => if block_at(geometry, at) == block { Cell.erased } else { earlier[at] })
  )
}
