// Tries the real main on the files that artwork links to.

import server/scenarios
import ./scene { all_notes, flyer, listing, put, run_once, take_release, with_flyer }

with scenarios

test "a job waits for the font that its artwork's style sheet names" {
  with_flyer(() => {
    put("acme/spring/flyer.job", "artwork poster.svg\nend")
    put("acme/spring/art/poster.svg", `<svg><style>@import "../../house/style.css";</style></svg>`)
    put("acme/house/style.css", "@font-face \{ src: url(Brand.otf) }")
    run_once()
    expect all_notes()
      .contains(`The linked file "Brand.otf", listed in house/style.css, hasn't arrived.`)

    put("acme/house/Brand.otf", "brand")
    run_once()
    expect take_release("{flyer}-r1").map(file => copy file.cut('=').0)
      == ["house/Brand.otf", "house/style.css", "spring/art/poster.svg", "spring/flyer.job"]
  })
}

test "a job waits for each picture in an image-set" {
  with_flyer(() => {
    put("acme/spring/flyer.job", "artwork a.css\nend")
    put("acme/spring/a.css", `a{background:image-set("x.png" 1x, 'y.png' 2x type("image/png"))}`)
    run_once()
    expect all_notes() == """
      WAITING: acme/spring/flyer.job

      - The linked file "x.png", listed in spring/a.css, hasn't arrived.
      - The linked file "y.png", listed in spring/a.css, hasn't arrived.

      """

    for name in ["x.png", "y.png"] { put("acme/spring/{name}", "picture") }
    run_once()
    expect take_release("{flyer}-r1").filter(file => file.ends_with("=picture"))
      == ["spring/x.png=picture", "spring/y.png=picture"]
  })
}

test "a style sheet in UTF-16, or with its middle not filled in, holds its job up" {
  in_utf16 = "@font-face \{ src: url(Gone.otf) }".bytes.flat_map(byte => [byte, 0])
  unfilled = concat(["p \{}", "\u{0}".repeat(8192), "q \{}"])
  with_flyer(() => {
    put("acme/spring/flyer.job", "file style.css\nend")
    put("acme/spring/style.css", each(in_utf16, unfilled))
    run_once()
    expect listing("ready").is_empty() and all_notes().contains("style.css can't be understood")
  })
}

test "an SVG in Latin-1 finds a picture with an accent in its name" {
  with_flyer(() => {
    put("acme/spring/flyer.job", "artwork poster.svg\nend")
    start = `<?xml version="1.0" encoding="iso-8859-1"?><svg><image href="caf`
    put("acme/spring/poster.svg", concat([start, [0xe9], `.png"/></svg>`]))
    put("acme/spring/caf\u{e9}.png", "picture")
    run_once()
    expect all_notes() == "" and listing("ready") == ["{flyer}-r1"]
  })
}

test "artwork can't name another customer's file, however it's spelled" {
  address = each(
    "../../rival/a.png",
    "%2e%2e/%2e%2e%2frival/a.png",
    `..\..\rival\a.png`,
    "&#46;./../rival/a.png",
    "/here/drop/rival/a.png",
    "file:///here/drop/rival/a.png",
  )
  with_flyer(() => {
    put("rival/a.png", "secret")
    put("acme/spring/flyer.job", "artwork poster.svg\nend")
    put("acme/spring/poster.svg", "<svg><image href='{address}'/></svg>")
    run_once()
    expect listing("ready").is_empty() and all_notes().contains("is outside this customer's folder")
  })
}
