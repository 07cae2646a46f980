// Tries the real main on a job's plain course from its note to its release, and on how it starts.

import io
import server/scenarios {
  CommandResult, check_concurrent, read_file, run_command, start_command, wait,
}
import ./pictures { Tiff, eps, exif, font, jpeg, pdf, pdf_update, with_preview, zeros }
import ./samples { checksum }
import ./scene {
  all_notes, code_for, flyer, folders, listing, on_machine, pick, put, run_answer, run_once,
  take_release, with_empty_drop, with_flyer,
}

with scenarios

test "a job's note says what's holding it up, and goes when nothing is" {
  with_flyer(() => {
    run_once()
    expect listing("waiting") == ["{flyer}.note.txt"]
    expect all_notes() == """
      WAITING: acme/spring/flyer.job

      - The font "Brand.otf", listed in spring/flyer.job, hasn't arrived.

      """

    put("acme/spring/Brand.otf", "bra")
    run_once()
    expect all_notes().contains("spring/Brand.otf has 3 bytes, and should have 5.")

    put("acme/spring/Brand.otf", "brand")
    run_once()
    expect all_notes() == ""
  })
}

test "a complete job is released once, even if it's taken away or sent again" {
  with_flyer(() => {
    put("acme/spring/Brand.otf", "brand")
    put("acme/spring/unlisted.txt", "")
    run_once()
    expect listing("ready") == ["{flyer}-r1"]
    expect take_release("{flyer}-r1") == [
      "spring/Brand.otf=brand",
      "spring/art/cover.tif=cover",
      "spring/flyer.job=font Brand.otf size=5\nartwork cover.tif\nend",
    ]

    put("acme/spring/Brand.otf", "brand")
    run_once()
    expect listing("ready").is_empty() and all_notes() == ""
  })
}

test "a late correction is flagged while it waits, and when it's released" {
  with_flyer(() => {
    put("acme/spring/Brand.otf", "brand")
    run_once()
    put("acme/spring/Brand.otf", "bra")
    run_once()
    expect all_notes().contains("Revision 1 has been released, and its files have changed since.")

    put("acme/spring/Brand.otf", "BRAND")
    run_once()
    expect listing("ready") == ["{flyer}-r1", "{flyer}-r2-CORRECTION"]
    expect read_file("shop/ready/{flyer}-r2-CORRECTION/RELEASE.txt") is some(receipt)
      and receipt.contains("this replaces {flyer}-r1.\n- changed: spring/Brand.otf\n\n")
    expect take_release("{flyer}-r1").has("spring/Brand.otf=brand")
  })
}

test "a listed name that looks temporary isn't met by another file" {
  with_flyer(() => {
    put("acme/spring/flyer.job", "file lid.part\nend")
    put("acme/spring/lid", "something else")
    run_once()
    expect listing("ready").is_empty() and all_notes().contains("has a temporary name")
  })
}

test "the operator says which of two matches is meant, and can change their mind" {
  with_flyer(() => {
    put("acme/spring/Brand.otf", "brand")
    put("acme/spring/old/BRAND.otf", "older")
    run_once()
    expect listing("ready").is_empty() and all_notes().contains("Which is it?")
    (newer, older) = (code_for("spring/Brand.otf"), code_for("spring/old/BRAND.otf"))
    expect run_answer("nonsense") == 2 and run_answer("abc-1") == 1 and run_answer("{older}0") == 1

    expect run_answer(older) == 0
    run_once()
    expect take_release("{flyer}-r1").filter(file => file.contains(".otf="))
      == ["spring/old/BRAND.otf=older"]

    expect run_answer(newer) == 0
    run_once()
    expect take_release("{flyer}-r2-CORRECTION").has("spring/Brand.otf=brand")
  })
}

test "a mistyped code doesn't wipe out the answer that was given" {
  with_flyer(() => {
    put("acme/spring/Brand.otf", "brand")
    put("acme/spring/old/Brand.otf", "older")
    run_once()
    code = code_for("spring/Brand.otf")
    expect run_answer(code) == 0 and run_answer("{code}1") == 1
    run_once()
    expect listing("ready") == ["{flyer}-r1"]
  })
}

test "a code that no note offers is refused, with the reason" {
  with_flyer(() => {
    put("acme/spring/Brand.otf", "brand")
    put("acme/spring/old/Brand.otf", "older")
    run_once()
    question = copy code_for("spring/Brand.otf").cut('-').0
    expect run_command("answer --shop shop {question}-3") == CommandResult {
      exit_code: 1,
      stderr: "gatekeeper: that question's last code is {question}-2\n",
    }

    expect run_command("answer --shop shop 000000000000-1") == CommandResult {
      exit_code: 1,
      stderr: "gatekeeper: no note offers 000000000000-1. If its files have changed, so has its code\n",
    }
  })
}

type Typed = Int where 1 <= it <= 5
type Attempts = List<Typed> where it.size <= 4

test "a code is accepted exactly when it was offered, and the last of those counts" (
  attempts: Attempts,
) {
  with_flyer(() => {
    for n in 1..=3 { put("acme/spring/{n}/Brand.otf", "font{n}") }
    run_once()
    question = copy code_for("spring/1/Brand.otf").cut('-').0
    var picked: Int? = none
    for option in attempts {
      expect run_answer("{question}-{option}") == if option <= 3 { 0 } else { 1 }
      if option <= 3 { picked = option }
      run_once()
    }

    if picked is some(n) {
      expect all_notes() == ""
      expect take_release(listing("ready").max() else "").has("spring/{n}/Brand.otf=font{n}")
    } else {
      expect listing("ready").is_empty()
    }
  })
}

test "two names that differ only in case each get their own answer" {
  with_flyer(() => {
    put("acme/spring/flyer.job", "artwork Logo.png\nartwork logo.png\nend")
    put("acme/spring/Logo.png", "big")
    put("acme/spring/logo.png", "small")
    run_once()
    pick("spring/Logo.png")
    run_once()
    expect listing("ready").is_empty()

    pick("spring/logo.png")
    run_once()
    expect take_release("{flyer}-r1").filter(file => file.contains(".png="))
      == ["spring/Logo.png=big", "spring/logo.png=small"]
  })
}

test "a file that looks unfinished waits for the operator's word on those bytes" {
  with_flyer(() => {
    put("acme/spring/Brand.otf", "brand")
    put("acme/spring/art/cover.tif", "\u{0}".repeat(4))
    run_once()
    expect all_notes().contains("looks unfinished: it ends in zeros")
    pick("spring/art/cover.tif")

    put("acme/spring/art/cover.tif", "\u{0}".repeat(5))
    run_once()
    expect listing("ready").is_empty()
    pick("spring/art/cover.tif")
    run_once()
    expect listing("ready") == ["{flyer}-r1"]
  })
}

// Returns whether a picture is released with no question. If it isn't, the operator's word does it.
fn passes_unasked(
  name: Str,
  picture: [u8],
  options: Str = "",
  why: Str = "it stops before the end",
) -> Bool {
  put("acme/{name}.job", "artwork {name} {options}\nend")
  put("acme/{name}", picture)
  run_once()
  is_asked = listing("ready").is_empty()
  if is_asked {
    expect all_notes().contains("looks unfinished: {why}")
    pick(name)
    run_once()
  }

  expect listing("ready").size == 1 and all_notes() == ""
  on_machine(() => io.Folder.open_to_edit("shop").remove_tree("ready"))
  not is_asked
}

test "half a TIFF is asked about, unless its checksum is given" {
  whole = each(Tiff {}, Tiff { is_big_endian: true, has_directory_last: true }).bytes()
  expect whole.size == 10_110
  with_empty_drop(() => {
    expect passes_unasked("a.tif", whole)
    expect not passes_unasked("b.tif", whole[..5000])
    expect not passes_unasked("c.tif", whole[..10_109])
    expect passes_unasked("d.tif", whole[..5000], checksum(whole[..5000]))
  })
}

test "half an EPS is asked about" {
  previewed = with_preview(eps(), "", Tiff {}.bytes())
  with_empty_drop(() => {
    expect passes_unasked("a.eps", eps())
    expect not passes_unasked("b.eps", eps()[..5000])
    expect passes_unasked("c.eps", previewed)
    expect not passes_unasked("d.eps", previewed[..previewed.size - 1])
  })
}

test "a JPEG that stops soon after its thumbnail is asked about, unless its checksum is given" {
  whole = jpeg(exif(), "x".repeat(50_000))
  cut = whole[..2 + exif().size + each(0, 900, 1022)]
  with_empty_drop(() => {
    expect passes_unasked("a.jpg", whole)
    expect passes_unasked("b.jpg", concat([whole, "x".repeat(200)]))
    expect not passes_unasked("c.jpg", cut)
    expect passes_unasked("d.jpg", cut, checksum(cut))
  })
}

test "a whole JPEG is asked about if its end marker isn't in its last 1,024 bytes" {
  whole = jpeg(exif(), "pixels")
  with_empty_drop(() => {
    expect passes_unasked("a.jpg", concat([whole, "x".repeat(1022)]))
    expect not passes_unasked("b.jpg", concat([whole, "x".repeat(1023)]))
  })
}

test "a PDF that stops soon after an earlier end is asked about, unless its checksum is given" {
  whole = pdf + pdf_update(5000)
  cut = whole[..pdf.size + "2 0 obj\nstream\n".size + 700]
  with_empty_drop(() => {
    expect passes_unasked("a.pdf", whole)
    expect not passes_unasked("b.pdf", cut)
    expect passes_unasked("c.pdf", cut, checksum(cut))
  })
}

test "a full-size font whose last block was never filled in is asked about" {
  unfilled = each(464, 3)
  file = font("OTTO", concat(["x".repeat(66_000 - 28 - unfilled), zeros(unfilled)]))
  with_empty_drop(() => {
    expect passes_unasked("a.otf", file, "size=66000", "it ends in zeros") == (unfilled == 3)
  })
}

test "a cut Type 1 font is asked about though it begins as a resource" {
  whole = "%!PS-Adobe-3.0 Resource-Font\ncurrentfile eexec\n{"d9".repeat(3000)}\ncleartomark\n"
  with_empty_drop(() => {
    expect passes_unasked("a.pfa", whole)
    expect not passes_unasked("b.pfa", whole[..3000])
  })
}

test "a cut PDF is asked about though it has a line break or a byte order mark in front" {
  whole = "{each("\n", "\u{feff}")}{pdf}"
  with_empty_drop(() => {
    expect passes_unasked("a.pdf", whole)
    expect not passes_unasked("b.pdf", whole[..20])
  })
}

test "two answers at once are both kept" {
  with_flyer(() => {
    for path in ["Brand.otf", "cover.tif"] { put("acme/spring/{path}", "brand") }
    put("acme/spring/old/Brand.otf", "older")
    run_once()
    (brand, cover) = (code_for("spring/Brand.otf"), code_for("spring/cover.tif"))
    check_concurrent("answer --shop shop {brand}", "answer --shop shop {cover}")
  })
}

test "a customer's names can't add lines to a note, or share one with another job" {
  with_flyer(() => {
    for path in ["acme/a\nb.job", "acme/a b.job"] { put(path, "font \u{1b}[2J\nend") }
    run_once()
    expect listing("waiting").size == 3 and all_notes().lines().size == 9
    expect not all_notes().has(0x1b)
  })
}

test "folders that can't be used are refused" {
  with_flyer(() => {
    expect run_command("watch --drop nowhere --shop shop")
      == CommandResult { exit_code: 1, stderr: "gatekeeper: \"nowhere\": no such file or folder\n" }
    expect run_command("watch --drop drop --shop drop/shop").exit_code == 2
    expect run_command("watch --drop drop --shop .").exit_code == 2
    expect run_command("watch {folders} --quiet 0s").exit_code == 2
  })
}

test "a second gatekeeper refuses to start" {
  with_flyer(() => {
    _ = start_command("watch {folders}")
    wait(1s)
    second = run_command("watch {folders}")
    expect second.exit_code == 1 and second.stderr.contains("another gatekeeper")
  })
}
