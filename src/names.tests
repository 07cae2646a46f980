test "a name is resolved from the folder of the file that lists it" {
  expect resolve("spring", "art/./logo.svg") == "spring/art/logo.svg"
  expect resolve("spring/art", "../../fonts//Brand.otf") == "fonts/Brand.otf"
  expect resolve("", "proof 10:30.pdf") == "proof 10:30.pdf"
}

test "a name can't leave the customer's folder, even to come back" {
  for name in ["../../rival/logo.svg", "../../acme/logo.svg", "/etc/passwd", "C:/logo.svg"] {
    expect resolve("spring", name) is none
  }

  expect resolve("spring", "https://example.com/logo.svg") is none
}

table Step | text: Str {
  up       | ".."
  stay     | "."
  empty    | ""
  down     | "art"
}

test "a resolved path has only plain names in it" (steps: List<Step>) {
  path = resolve("spring/art", steps.map(step => step.text).join("/")) else return
  expect path == "" or path.split('/').all(name => name is "spring" | "art")
}

test "a temporary name stands for the final one" {
  name = each("logo.tif.part", "logo.tif.FILEPART", ".logo.tif.tmp", ".logo.tif.Xy12ab")
  expect is_temporary(name) and not is_hidden(name)
  expect final_path("art.partial/{name}") == "art/logo.tif"
}

test "each ending that a copying program uses is known" {
  ending = each("part", "partial", "filepart", "crdownload", "download", "tmp")
  expect final_path("logo.tif.{ending}") == "logo.tif"
}

test "a name of one character can be temporary too" {
  expect final_path(each("1.part", ".1.part")) == "1"
  expect not is_temporary("..part")
}

table Letter | text: Str {
  small      | "a"
  capital    | "B"
  digit      | "1"
  dot        | "."
  space      | " "
  accented   | "\u{e9}"
}

test "any name is known again under each temporary form of it" (rest: List<Letter>) {
  name = "x{rest.map(letter => letter.text).join("")}"
  temporary =
    each("{name}.part", ".{name}.tmp", ".{name}.Xy12ab", ".{name}.abcde1", ".{name}.aBcdef")
  expect final_path("art/{temporary}") == "art/{name}"
}

test "backups and clutter aren't copies in progress" {
  expect not is_temporary(each("logo.tif~", "._logo.tif", ".logo.tif.swp", ".part", "a.b.backup"))
  expect not is_temporary(".config.backup")
  expect is_hidden("spring/._flyer.job") and is_hidden("__MACOSX/flyer.job")
}

test "keys ignore case and the spelling of accents, but not the accents" {
  expect key("Art/Caf\u{e9}.TIF") == key("art/cafe\u{301}.tif.part")
  expect key("caf\u{e9}.tif") != key("cafe.tif")
  expect key(" ../ /a ") == " ../ /a "
}

test "a folder's name isn't a prefix of its neighbor's" {
  expect is_below("spring/a", "spring") and is_below("a", "")
  expect not is_below("spring2/a", "spring") and not is_below("spring", "spring")
}
