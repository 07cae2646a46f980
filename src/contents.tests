fn of(path: Str, bytes: [u8], chunk_size: Int = 1000) -> Contents {
  var reader = Reader.new(path)
  for chunk in bytes.chunks(chunk_size) { reader.add(chunk) }
  reader.finish()
}

test "a file has its size and its SHA-256, however it's cut into chunks" {
  expect of("a.tif", "abc", each(1..=3)) == Contents {
    size: 3,
    sha256: "ba7816bf8f01cfea414140de5dae2223b00361a396177a9cb410ff61f20015ad",
  }
}

test "a file's extension says whether it lists others" {
  text = "font a.otf\nend"
  expect of(each("a.job", "fonts/A.LIST"), text, 4).needs.map(need => need.name) == ["a.otf"]
  expect of("a.txt", text).needs.is_empty()
  expect of("a.list", "font a.otf").malformed is not none
}
