// A prefix is never written to the flash. It becomes a removal for each name that it covers, and
// those are then placed as any others are.

part proofs/counting

import ./entry { name_in }
import ./names { Index, Name, NameUpdate, Turnover, turnover_of }
import ./slot_contents { Contents, has_each_name_once, value_named }

// Lists the names that begin with any of the prefixes, once each, leaving out those that already
// have an update.
pub fn covered_names(index: Index, prefixes: [[u8]], updates: [NameUpdate]) -> List<Name> {
  claim are_covered(result, index.contents, prefixes, updates)

  if prefixes.is_empty() { return [] }

  // Skipping repeats bounds the work, since a name only has one prefix of each size.
  var names = Set<Name>(), listed = Set<List<u8>>()
  for done, prefix in prefixes {
    invariant every earlier in listed { prefixes[..done].has(earlier) }
    invariant every name: Name {
      names.has(name)
        == (value_named(index.contents, name) is not none and has_prefix_in(name, prefixes[..done]))
    }

    if listed.add(prefix) { names.extend(index.list(prefix)) }
  }

  for done, update in updates {
    invariant every name: Name {
      names.has(name)
        == (value_named(index.contents, name) is not none
          and is_covered(name, prefixes, updates[..done]))
    }

    names.swap_remove(update.name)
  }

  names.into_list()
}

// Adds a removal for each of these names.
pub fn add_removals(edit updates: List<NameUpdate>, names: [Name]) {
  from names

  claim adds_removals(updates, old updates, names)

  for name in names { updates.push(NameUpdate { name, value: none }) }
}

spec fn has_prefix_in(name: [u8], prefixes: [[u8]]) -> Bool {
  prefixes.any(prefix => name.starts_with(prefix))
}

// Whether it's left to a prefix to remove this name.
spec fn is_covered(name: [u8], prefixes: [[u8]], updates: [NameUpdate]) -> Bool {
  has_prefix_in(name, prefixes) and updates.all(update => update.name != name)
}

// Whether these are the covered names that have a value, once each.
pub spec fn are_covered(
  names: [Name],
  contents: Contents,
  prefixes: [[u8]],
  updates: [NameUpdate],
) -> Bool {
  names.all_distinct(name => name) and every name: Name {
    names.has(name)
      == (value_named(contents, name) is not none and is_covered(name, prefixes, updates))
  }
}

pub spec fn covered_count(contents: Contents, prefixes: [[u8]], updates: [NameUpdate]) -> Int {
  contents.count(bytes => name_in(bytes) is some(name) and is_covered(name, prefixes, updates))
}

// Each covered name is one more that leaves.
pub spec fn turnover_with_prefixes(
  contents: Contents,
  prefixes: [[u8]],
  updates: [NameUpdate],
) -> Turnover {
  by_name = turnover_of(contents, updates)
  Turnover { ..by_name, leaving: by_name.leaving + covered_count(contents, prefixes, updates) }
}

// Whether `all` is the updates, and then a removal for each of the names.
pub spec fn adds_removals(all: [NameUpdate], updates: [NameUpdate], names: [Name]) -> Bool {
  all.size == updates.size + names.size
    and updates.is_prefix_of(all)
    and every at in updates.size..all.size {
      all[at].name == names[at - updates.size] and all[at].value is none
    }
}
