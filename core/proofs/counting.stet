// Why the removals that prefixes become are counted as the prefixes themselves are.

part of prefixes

// The covered names' removals clash with no update, and each is one more departure.
pub proof fn removals_are_counted(
  all: [NameUpdate],
  updates: [NameUpdate],
  names: [Name],
  contents: Contents,
  prefixes: [[u8]],
) {
  require adds_removals(all, updates, names) and are_covered(names, contents, prefixes, updates)
  require updates.all_distinct(update => update.name) and has_each_name_once(contents)

  claim names.size == covered_count(contents, prefixes, updates)
  claim all.all_distinct(update => update.name)
  claim turnover_of(contents, all) == turnover_with_prefixes(contents, prefixes, updates)

  covered_names_are_counted(names, contents, prefixes, updates)
  removals = all[updates.size..]
  prove all == updates + removals  // So each count is the sum of two.
  prove turnover_of(contents, removals).leaving == names.size
  prove turnover_of(contents, removals).arriving == 0  // A removal brings no name.
}

proof fn covered_names_are_counted(
  names: [Name],
  contents: Contents,
  prefixes: [[u8]],
  updates: [NameUpdate],
) {
  require are_covered(names, contents, prefixes, updates) and has_each_name_once(contents)
  decreases contents.size

  claim names.size == covered_count(contents, prefixes, updates)

  last = contents.size - 1
  if last >= 0 {
    if name_in(contents[last]) is some(name) and names.find(name) is some(at) {
      covered_names_are_counted(names.without(at), contents[..last], prefixes, updates)
    } else {
      covered_names_are_counted(names, contents[..last], prefixes, updates)
    }
  }
}
