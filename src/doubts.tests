fn doubt_of(bytes: [u8], is_sparse: Bool = false) -> Doubt? {
  var sample = Sample.new(is_sparse)
  for chunk in bytes.chunks(each(7, 3000)) { sample.add(chunk) }
  sample.doubt()
}

fn zeros(count: Size) -> List<u8> { List.filled(count, u8(0)) }

test "a file that's empty, or not filled in to its end, is in doubt" {
  expect doubt_of("") == :empty
  expect doubt_of(zeros(3)) == :ends_in_zeros
  expect doubt_of(concat(["start", zeros(512)])) == :ends_in_zeros
  expect doubt_of(concat(["start", zeros(511)])) is none
}

test "zeros in the middle only count if the disk has less than the file's size" {
  gapped = concat(["start", zeros(4096), "end"])
  expect doubt_of(gapped, is_sparse: true) == :has_holes
  expect doubt_of(gapped) is none
  expect doubt_of(concat([zeros(4095), "x", zeros(4095), "end"]), is_sparse: true) is none
}

fn font(signature: [u8], body: [u8]) -> List<u8> {
  var file = concat([signature, [0, 1], zeros(6), "glyf", zeros(4)])
  file.put_be32(28)
  file.put_be32(u32(body.size))
  concat([file, body])
}

test "a document, a picture or a font that stops before its end is in doubt" {
  body = "x".repeat(5000)
  whole = each(
    concat(["%PDF-1.7 %%EOF", body, "%%EOF"]),
    concat([[0x89], "PNG", body, "IEND"]),
    concat([[0xff, 0xd8, 0xff], body, [0xff, 0xd9]]),
    concat(["wOF2true", u32(5012).be_bytes(), body]),
    font("OTTO", body),
    font([0, 1, 0, 0], body),
  )
  expect doubt_of(whole) is none
  expect doubt_of(whole[..each(6, 2000, whole.size - 1)]) == :cut_short
}

test "a font collection that stops partway is in doubt" {
  header = concat(["ttcf", [0, 1, 0, 0], u32(1).be_bytes(), u32(16).be_bytes()])
  expect doubt_of(concat([header, font("OTTO", "x".repeat(5000))])[..2000]) == :cut_short
}
