// Why a listing can stop at the first name that doesn't match.

part of names

// In byte order, the names that begin with a prefix come straight after it.
proof fn matches_are_adjacent(prefix: [u8], name: [u8], later: [u8]) {
  decreases prefix.size

  claim if later.starts_with(prefix) { not (later < prefix) }
  claim if later.starts_with(prefix) and not (name < prefix) and name < later {
    name.starts_with(prefix)
  }

  if prefix.size > 0 and name.size > 0 and later.size > 0 {
    matches_are_adjacent(prefix[1..], name[1..], later[1..])
  }
}
