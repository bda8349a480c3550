const four_pages = Geometry { page_size: 8, pages_per_block: 2, block_count: 2 }
const blank = [erased_byte; 8]
const zeros = [u8(0); 8]

fn page_at(edit chip: Chip, address: Address) -> [u8; 8] {
  var bytes = zeros
  with Flash = edit chip { Flash.read(address, edit bytes) }
  bytes
}

test "a page keeps what was programmed until its own block is erased" {
  var chip = Chip.new(four_pages)
  with Flash = edit chip {
    for address in 0..4 { Flash.program(address, [u8(address); 8]) }
    Flash.erase(0)
    Flash.program(0, [9; 8])
  }

  expect page_at(edit chip, 0) == [9; 8]
  expect page_at(edit chip, 1) == blank
  expect page_at(edit chip, 2) == [2; 8]
  expect chip.programs == 5 and chip.erases == 1
}

test "nothing works between a cut and the power's return" {
  var chip = Chip.new(four_pages)
  chip.cut_power_after(1, :nothing)
  with Flash = edit chip {
    Flash.program(0, zeros)
    expect Flash.program(1, zeros) fails PowerLost {}
    expect Flash.program(2, zeros) fails PowerLost {}
    expect Flash.erase(0) fails PowerLost {}
  }

  expect page_at(edit chip, 0) fails PowerLost {}
  chip.restore_power()
  expect page_at(edit chip, 0) == zeros
  expect page_at(edit chip, 2) == blank
}

test "a cut changes as many bits as its tear says, and spoils the block for writing" {
  tear = each(Tear.all)
  is_erase = each(false, true)
  var chip = Chip.new(four_pages)
  chip.cut_power_after(Int(is_erase), tear)
  with Flash = edit chip {
    if is_erase {
      Flash.program(0, zeros)
      expect Flash.erase(0) fails PowerLost {}
    } else {
      expect Flash.program(0, zeros) fails PowerLost {}
    }
  }

  chip.restore_power()
  ones = page_at(edit chip, 0).sum(byte => Int(byte.count_ones()))
  changed = if is_erase { ones } else { 64 - ones }
  expect chip.writable[0] is none
  expect match tear {
    :nothing => changed == 0
    :first_bytes => changed < 64 and changed % 8 == 0
    :random_bits => 0 < changed < 64
    :all_but_one_bit => changed == 63
    :everything => changed == 64
    :mixed => true
  }
}

test "a mixed erase leaves whole, blank and torn pages" {
  var chip = Chip.new(Geometry { ..four_pages, pages_per_block: 64 })
  chip.cut_power_after(64)
  with Flash = edit chip {
    for address in 0..64 { Flash.program(address, zeros) }
    expect Flash.erase(0) fails PowerLost {}
  }

  pages = chip.cells[..64 * 8].chunks(8).list()
  expect pages.any(page => page == zeros) and pages.any(page => page == blank)
  expect pages.any(page => page != zeros and page != blank)
}
