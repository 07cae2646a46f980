// Tries the real main on files that look unfinished.

import io
import server/scenarios
import ./pictures { Tiff, eps, exif, font, jpeg, pdf, pdf_update, with_preview, zeros }
import ./samples { checksum }
import ./scene {
  all_notes, flyer, listing, on_machine, pick, put, run_once, with_empty_drop, with_flyer,
}

with scenarios

test "a file that looks unfinished waits for the operator's word on those bytes" {
  with_flyer(() => {
    put("acme/spring/Brand.otf", "brand")
    put("acme/spring/art/cover.tif", "\u{0}".repeat(4))
    run_once()
    expect all_notes().contains("looks unfinished: it ends in zeros")
    pick("spring/art/cover.tif")

    put("acme/spring/art/cover.tif", "\u{0}".repeat(5))
    run_once()
    expect listing("ready").is_empty()
    pick("spring/art/cover.tif")
    run_once()
    expect listing("ready") == ["{flyer}-r1"]
  })
}

// Returns whether a picture is released with no question. If it isn't, the operator's word does it.
fn passes_unasked(
  name: Str,
  picture: [u8],
  options: Str = "",
  why: Str = "it stops before the end",
) -> Bool {
  put("acme/{name}.job", "artwork {name} {options}\nend")
  put("acme/{name}", picture)
  run_once()
  is_asked = listing("ready").is_empty()
  if is_asked {
    expect all_notes().contains("looks unfinished: {why}")
    pick(name)
    run_once()
  }

  expect listing("ready").size == 1 and all_notes() == ""
  on_machine(() => io.Folder.open_to_edit("shop").remove_tree("ready"))
  not is_asked
}

test "half a TIFF is asked about, unless its checksum is given" {
  whole = each(Tiff {}, Tiff { is_big_endian: true, has_directory_last: true }).bytes()
  expect whole.size == 10_110
  with_empty_drop(() => {
    expect passes_unasked("a.tif", whole)
    expect not passes_unasked("b.tif", whole[..5000])
    expect not passes_unasked("c.tif", whole[..10_109])
    expect passes_unasked("d.tif", whole[..5000], checksum(whole[..5000]))
  })
}

test "half an EPS is asked about" {
  previewed = with_preview(eps(), "", Tiff {}.bytes())
  with_empty_drop(() => {
    expect passes_unasked("a.eps", eps())
    expect not passes_unasked("b.eps", eps()[..5000])
    expect passes_unasked("c.eps", previewed)
    expect not passes_unasked("d.eps", previewed[..previewed.size - 1])
  })
}

test "a JPEG that stops soon after its thumbnail is asked about, unless its checksum is given" {
  whole = jpeg(exif(), "x".repeat(50_000))
  cut = whole[..2 + exif().size + each(0, 900, 1022)]
  with_empty_drop(() => {
    expect passes_unasked("a.jpg", whole)
    expect passes_unasked("b.jpg", concat([whole, "x".repeat(200)]))
    expect not passes_unasked("c.jpg", cut)
    expect passes_unasked("d.jpg", cut, checksum(cut))
  })
}

test "a whole JPEG is asked about if its end marker isn't in its last 1,024 bytes" {
  whole = jpeg(exif(), "pixels")
  with_empty_drop(() => {
    expect passes_unasked("a.jpg", concat([whole, "x".repeat(1022)]))
    expect not passes_unasked("b.jpg", concat([whole, "x".repeat(1023)]))
  })
}

test "a PDF that stops soon after an earlier end is asked about, unless its checksum is given" {
  whole = pdf + pdf_update(5000)
  cut = whole[..pdf.size + "2 0 obj\nstream\n".size + 700]
  with_empty_drop(() => {
    expect passes_unasked("a.pdf", whole)
    expect not passes_unasked("b.pdf", cut)
    expect passes_unasked("c.pdf", cut, checksum(cut))
  })
}

test "a full-size font whose last block was never filled in is asked about" {
  unfilled = each(464, 3)
  file = font("OTTO", concat(["x".repeat(66_000 - 28 - unfilled), zeros(unfilled)]))
  with_empty_drop(() => {
    expect passes_unasked("a.otf", file, "size=66000", "it ends in zeros") == (unfilled == 3)
  })
}

test "a cut Type 1 font is asked about though it begins as a resource" {
  whole = "%!PS-Adobe-3.0 Resource-Font\ncurrentfile eexec\n{"d9".repeat(3000)}\ncleartomark\n"
  with_empty_drop(() => {
    expect passes_unasked("a.pfa", whole)
    expect not passes_unasked("b.pfa", whole[..3000])
  })
}

test "a cut PDF is asked about though it has a line break or a byte order mark in front" {
  whole = "{each("\n", "\u{feff}")}{pdf}"
  with_empty_drop(() => {
    expect passes_unasked("a.pdf", whole)
    expect not passes_unasked("b.pdf", whole[..20])
  })
}
