fn reason(text: Str) -> Text {
  _ = parse("a.job", text) catch e { return e.reason }
  "accepted"
}

test "a manifest gives names, with sizes and checksums in either order" {
  checksum = "Ab".repeat(32)
  text = "\u{feff}# Flyer\r\nfont\tBrand Regular.otf\r\n\r\n"
    + "artwork art\\cover.tif sha256={checksum}  size=12\r\nfile extras.list size=0\r\nend"
  expect parse("a.job", text) == [
    Need { kind: :font, name: "Brand Regular.otf", listed_in: "a.job" },
    Need {
      kind: :artwork,
      name: "art/cover.tif",
      listed_in: "a.job",
      size: 12,
      sha256: "ab".repeat(32),
    },
    Need { kind: :file, name: "extras.list", listed_in: "a.job", size: 0 },
  ]
}

test "a manifest that's cut short anywhere, or not filled in, is refused" {
  text = "font end.otf size=12\nartwork endpaper.tif\nend"
  kept = each(0..text.size)
  expect reason(text[..kept]) != "accepted"
  expect reason(text[..kept] + "\u{0}".repeat(text.size - kept)) != "accepted"
}

test "each mistake is explained" {
  expect reason("fnot a.otf\nend") == "line 1: expected font, artwork, file or end"
  expect reason("\nfont size=1\nend") == "line 2: expected a file's name after font"
  expect reason("font a size=-1\nend") == "line 1: a size is a number of bytes"
  expect reason("font a size={"9".repeat(30)}\nend") == "line 1: a size is a number of bytes"
  expect reason("font a size=1 size=1\nend") == "line 1: the size is given twice"
  expect reason("font a sha256=abc\nend") == "line 1: a checksum has 64 hex digits"
  expect reason("font a sha256={"g".repeat(64)}\nend") == "line 1: a checksum has 64 hex digits"
  expect reason("font a{" sha256={"a".repeat(64)}".repeat(2)}\nend")
    == "line 1: the checksum is given twice"
  expect reason("font a\nend\nfont b") == "line 3 comes after \"end\""
  expect reason("# Nothing yet\nend") == "it lists no files"
  expect parse("a.job", [0xff]) fails Malformed { reason: "it isn't UTF-8 text" }
}

test "a manifest can't list files without limit" {
  expect reason("font a\n".repeat(100_001) + "end") == "it lists more than 100,000 files"
}

test "no text makes the reader panic" (name: Text, rest: Text) {
  _ = reason("font {name}\n{rest}\nend")
}
