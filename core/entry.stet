// The format of a slot's value. The name is in the same page as its value, so one ring changes
// both.
//
//     0  u32  the name's size, little-endian
//     4       the name, and then its value

pub const header_size = 4

pub data Entry { name: [u8], value: [u8] }

pub fn encode(entry: Entry) -> List<u8> {
  claim result.size == header_size + entry.name.size + entry.value.size
  claim name_in(result) == entry.name and value_in(result) == entry.value

  var bytes = List<u8>()
  bytes.reserve(header_size + entry.name.size + entry.value.size)
  bytes.put_le32(u32(entry.name.size))
  bytes.extend(entry.name)
  bytes.extend(entry.value)
  bytes
}

pub fn decode(bytes: [u8]) -> Entry? {
  claim result?.name == name_in(bytes) and result?.value == value_in(bytes)

  name_end = header_size + Int(try bytes.le32(0))
  name = try bytes.slice(header_size, name_end)
  Entry { name, value: bytes[name_end..] }
}

pub spec fn name_in(contents: List<u8>?) -> List<u8>? {
  opaque
  bytes = try contents
  bytes[header_size..try name_end_in(bytes)]
}

pub spec fn value_in(contents: List<u8>?) -> List<u8>? {
  opaque

  claim (result is none) == (name_in(contents) is none)

  bytes = try contents
  start = try name_end_in(bytes)
  bytes[start..]
}

spec fn name_end_in(bytes: [u8]) -> Int? {
  if bytes.size < header_size { return none }
  end = header_size + Int(bytes[..header_size].load_le32(0))
  if end <= bytes.size { end } else { none }
}

expect encode(Entry { name: "AB", value: "c" }) == [2, 0, 0, 0, 'A', 'B', 'c']
expect decode([2, 0, 0, 0, 'A']) is none
