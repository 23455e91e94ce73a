import codec

test "any contents come back" (contents: List<u8>) { expect unwrap(wrap(contents)) == contents }

// The checksum was worked out by zlib.
test "the layout is the same on every machine" {
  expect codec.hex(wrap("mm")) == "5241494e534156450200000002000000000000006d6d914ffd5a"
}

test "version 1 is still read, and is told from this one" {
  first =
    codec.from_hex("5241494e534156450100000002000000000000006d6d4a6a9c26") else panic("it's hex")
  expect unwrap(first) == "mm" and is_version_1(first) and not is_version_1(wrap("mm"))
}

test "a save whose version is changed to the other known one is damaged" {
  var save = wrap("mm")
  save[8] = 1
  expect unwrap(save) fails :damaged
}

test "what isn't a save is damaged" {
  expect unwrap(each("", "RAINSAVE", "1 1721001600 65480\n1 1721026800 65480\n")) fails :damaged
}

test "another version is named, whatever follows it" {
  expect unwrap(concat([
    "RAINSAVE",
    [3, 0, 0, 0],
    each("", "anything at all"),
  ])) fails :unknown_version(3)
}
