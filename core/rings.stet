// Decides which pages were committed, from their links alone.
//
// A key only gets a new version once its last one is committed, since recovery erases unfinished
// pages before the store takes another write. So only the newest version of each key is in doubt,
// and a link to an older one shows that its transaction committed, even if that page is long gone.

import ./page { Stamp }

// The newest whole page that a key has on the flash.
pub data Head { version: u64, next: Stamp }

// A key that has no page counts as a closed ring at version 0.
pub fn Head.unwritten(key: u32) -> Head { Head { version: 0, next: Stamp { key, version: 0 } } }

type Link = superseded | present | missing

fn link_from(heads: [Head], key: Int) -> Link {
  next = heads[key].next
  newest = heads[next.key].version
  if newest > next.version {
    :superseded
  } else if newest == next.version {
    :present
  } else {
    :missing
  }
}

// Says for each key whether its head belongs to a transaction that never finished. Each link is
// followed once.
pub fn find_unfinished(heads: [Head]) -> List<Bool> {
  require heads.all(head => head.next.key < heads.size)

  claim result.size == heads.size
  claim every key in 0..heads.size { obeys_link(heads, result, key) }

  // No committed page is thrown away.
  claim every group: Group {
    if is_committed(heads, group) {
      every key in 0..heads.size { not (group.has(key) and result[key]) }
    }
  }

  var unfinished = List.filled(heads.size, false), seen = List.filled(heads.size, false)
  var path = List<Int>()
  for start in 0..heads.size {
    invariant every k in 0..start { seen[k] }
    invariant every k in 0..heads.size {
      if seen[k] { is_settled(heads, unfinished, seen, k) } else { not unfinished[k] }
    }

    // No walk so far has marked a committed page.
    invariant every group: Group {
      if is_committed(heads, group) {
        every k in 0..heads.size { not (group.has(k) and unfinished[k]) }
      }
    }

    spec settled = seen

    // A walk that meets an earlier one shares its verdict. One that meets itself is a closed ring.
    var key = start, link = Link.present
    while link == :present and not seen[key] {
      invariant every k in 0..heads.size { seen[k] == (settled[k] or path.has(k)) }
      invariant seen[start] or (key == start and link == :present)
      invariant every k in path {
        0 <= k < heads.size and not settled[k] and heads[k].next.key < heads.size
      }

      invariant every k in path {
        (link_from(heads, k) == :present and path.has(heads[k].next.key))
          or (link_from(heads, k) == link and heads[k].next.key == key)
      }

      invariant every group: Group {
        if is_committed(heads, group) and path.any(k => group.has(k)) {
          link == :superseded or (link == :present and group.has(key))
        }
      }

      decreases seen.count(is_seen => not is_seen)

      seen[key] = true
      path.push(key)
      link = link_from(heads, key)
      key = heads[key].next.key
    }

    if link == :missing or (link == :present and unfinished[key]) {
      mark_all(edit unfinished, path)
    }

    path.clear()
  }

  unfinished
}

fn mark_all(edit marks: [Bool], keys: [Int]) {
  claim every key in 0..marks.size { marks[key] == ((old marks)[key] or keys.has(key)) }

  for key in keys { marks[key] = true }
}

// A page shares the verdict of the page that it links to. If that isn't its key's newest, the page
// is unfinished just when that version was never reached.
pub spec fn obeys_link(heads: [Head], unfinished: [Bool], key: Int) -> Bool {
  next = heads[key].next
  next.key < heads.size
    and if heads[next.key].version == next.version {
      unfinished[key] == unfinished[next.key]
    } else {
      unfinished[key] == (heads[next.key].version < next.version)
    }
}

// Any set of keys.
pub spec data Group { members: List<Bool> }

pub spec fn Group.has(self, key: Int) -> Bool { @members.get(key) == true }

// Whether each of these keys links to another of them, or to a superseded version. That's true of a
// closed ring, and stays true of what's left of it as its pages are superseded.
pub spec fn is_committed(heads: [Head], group: Group) -> Bool {
  every key, head in heads {
    if group.has(key) {
      head.next.key < heads.size
        and heads[head.next.key].version >= head.next.version
        and (heads[head.next.key].version > head.next.version or group.has(head.next.key))
    }
  }
}

spec fn is_settled(heads: [Head], unfinished: [Bool], seen: [Bool], key: Int) -> Bool {
  obeys_link(heads, unfinished, key)
    and (link_from(heads, key) != :present or seen[heads[key].next.key])
}
