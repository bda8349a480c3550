// What the slots hold, and which value that gives each name. The claims on the index, on recovery
// and on the store all speak of names in these terms.

import ./entry { name_in, value_in }
import ./survival { Pages }

// Each slot's bytes, or none if it has no value.
pub type Contents = List<List<u8>?>

// What these pages have in their slots.
pub spec fn slots_in(pages: Pages, key_count: Size) -> Contents {
  range_list(key_count, max(pages.size, key_count)).map(key => pages[key]?.value)
}

// The value that these slots give a name.
pub spec fn value_named(contents: Contents, name: [u8]) -> List<u8>? {
  opaque

  claim (result is none) == contents.all(bytes => name_in(bytes) != name)
  claim result is none
    or any bytes in contents { name_in(bytes) == name and value_in(bytes) == result }

  slot = try contents.find_where(bytes => name_in(bytes) == name)
  value_in(contents[slot])
}

pub spec fn name_count(contents: Contents) -> Int {
  contents.count(bytes => name_in(bytes) is not none)
}

pub spec fn has_each_name_once(contents: Contents) -> Bool {
  every slot, bytes in contents {
    name_in(bytes) is none or every lower in 0..slot { name_in(contents[lower]) != name_in(bytes) }
  }
}

// Whether these are the names that have a value and begin with the prefix, in order and once each.
pub spec fn is_listing(names: [List<u8>], contents: Contents, prefix: [u8]) -> Bool {
  (every at, name in names {
    every lower in 0..at { names[lower] < name }
  })
    and every name: List<u8> {
      names.has(name) == (name.starts_with(prefix) and value_named(contents, name) is not none)
    }
}
