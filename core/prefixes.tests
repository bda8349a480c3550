import ./entry { Entry }

fn index_of(names: [Str]) -> Index {
  var index = Index.new()
  for name in names {
    bytes = entry.encode(Entry { name: name.bytes, value: "" })
    expect index.add_slot(bytes[..])
  }

  index
}

fn covered(index: Index, prefixes: [Str], updates: [NameUpdate] = []) -> Text {
  names = covered_names(index, prefixes.map(prefix => prefix.bytes), updates)
  names.sorted().map(name => name.utf8_lossy()).join(" ")
}

test "prefixes cover each name once, in whatever order they come" {
  index = index_of(["BA", "A", "ABC", "B", "AB", "C"])
  expect covered(index, []) == "" and covered(index, ["ABCD", "a"]) == ""
  expect covered(index, ["C", "AB", "BA", "AB"]) == "AB ABC BA C"
  expect covered(index, ["ABC", "B", "A", "AA"]) == "A AB ABC B BA"
  expect covered(index, ["B", ""]) == "A AB ABC B BA C"
}

test "a prefix leaves out a name that has its own update" {
  index = index_of(["A", "AB", "AC"])
  updates = [
    NameUpdate { name: "A", value: "new" },
    NameUpdate { name: "AC", value: none },
    NameUpdate { name: "AD", value: "new" },
  ]

  expect covered(index, ["A"], updates) == "AB"
}
