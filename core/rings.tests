// Each row is a key's version, its next key and its next version.
fn verdicts(rows: [(u64, u32, u64)]) -> List<Bool> {
  find_unfinished(rows.map(((version, key, next_version)) => {
    Head { version, next: Stamp { key, version: next_version } }
  }))
}

test "a closed ring is committed" {
  expect verdicts([(1, 0, 1)]) == [false]
  expect verdicts([(4, 2, 9), (1, 0, 4), (9, 1, 1)]) == [false, false, false]
}

test "a chain that ends at a page that was never written is unfinished" {
  expect verdicts([(1, 1, 1), (1, 2, 1), (0, 2, 0)]) == [true, true, false]
  expect verdicts([(5, 2, 8), (3, 0, 5), (7, 2, 7)]) == [true, true, false]
}

test "a link to a superseded version is committed" {
  expect verdicts([(1, 1, 1), (1, 2, 1), (6, 2, 6)]) == [false, false, false]
}

test "even an unfinished page shows that the version before it was committed" {
  expect verdicts([(1, 1, 1), (2, 2, 1), (0, 2, 0)]) == [false, true, false]
}

// The plain version, which walks afresh from each key.
fn leads_to_missing_page(heads: [Head], start: Int) -> Bool {
  var next = heads[start].next
  for _ in heads {
    head = heads[next.key]
    if head.version != next.version { return head.version < next.version }
    next = head.next
  }

  false
}

test "however four keys are linked, the unfinished ones are those that a plain walk finds" {
  for world in 0..12 * 12 * 12 * 12 {
    heads = List.filled_by(4, key => {
      choice = world / Int(12).pow(key) % 12
      Head { version: 2, next: Stamp { key: u32(choice % 4), version: u64(1 + choice / 4) } }
    })

    expect find_unfinished(heads) == List.filled_by(4, key => leads_to_missing_page(heads, key))
  }
}
