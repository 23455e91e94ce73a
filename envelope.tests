import codec

test "any contents come back" (contents: List<u8>) { expect unwrap(wrap(contents)) == contents }

// The checksum was worked out by zlib.
test "the layout is the same on every machine" {
  expect codec.hex(wrap("mm")) == "5241494e534156450100000002000000000000006d6d4a6a9c26"
}

test "what isn't a save is damaged" {
  expect unwrap(each("", "RAINSAVE", "1 1721001600 65480\n1 1721026800 65480\n")) fails :damaged
}

test "another version is named, whatever follows it" {
  expect unwrap(concat([
    "RAINSAVE",
    [2, 0, 0, 0],
    each("", "anything at all"),
  ])) fails :unknown_version(2)
}
