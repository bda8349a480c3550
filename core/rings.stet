// Decides which pages were committed, from their links alone.
//
// A key only gets a new version once its last one is committed, since recovery erases unfinished
// pages before the store takes another write. So only the newest version of each key is in doubt,
// and a link to an older one shows that its transaction committed, even if that page is long gone.

import ./page { Stamp }

// The newest whole page that a key has on the flash.
pub data Head { version: u64, next: Stamp }

// A key that has no page counts as a closed ring at version 0.
pub fn Head.unwritten(key: u32) -> Head { Head { version: 0, next: Stamp { key, version: 0 } } }

type Link = superseded | present | missing

fn link_from(heads: [Head], key: Int) -> Link {
  next = heads[key].next
  newest = heads[next.key].version
  if newest > next.version {
    :superseded
  } else if newest == next.version {
    :present
  } else {
    :missing
  }
}

// Says for each key whether its head belongs to a transaction that never finished. Each link is
// followed once.
pub fn find_unfinished(heads: [Head]) -> List<Bool> {
  var unfinished = List.filled(heads.size, false), seen = List.filled(heads.size, false)
  var path = List<Int>()
  for start in 0..heads.size {
    // A walk that meets an earlier one shares its verdict. One that meets itself is a closed ring.
    var key = start, link = Link.present
    while link == :present and not seen[key] {
      seen[key] = true
      path.push(key)
      link = link_from(heads, key)
      key = heads[key].next.key
    }

    if link == :missing or (link == :present and unfinished[key]) {
      for member in path { unfinished[member] = true }
    }

    path.clear()
  }

  unfinished
}
