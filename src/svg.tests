fn addresses(svg: [u8]) -> List<Text> {
  var found = List<Text>()
  each_address(svg, address => found.push(address.utf8_lossy()))
  found
}

const poster = """
  <?xml version="1.0"?><?xml-stylesheet type="text/css" href="a.css"?>
  <!DOCTYPE svg PUBLIC "-//W3C" "svg11.dtd" [ <!-- it's --> <!ENTITY ns "<use href='no'>"> ]>
  <svg xmlns:xlink="http://www.w3.org/1999/xlink" aria-label="it's url(no)">
    <!-- <image href="no"/> -->
    <style>@import &quot;b.css&quot;; <![CDATA[ @font-face \{ src: url(c.otf) } ]]></style>
    <a href="https://no.example"><image xlink:href = 'R&amp;D &#233;&#xe9;.png'/></a>
    <rect fill="url(d.svg#p)" style="filter: url(&apos;e.svg#f&apos;)"></rect>
    <text>url(no) &lt;image href="no"/></text>
  </svg>
  """

test "every kind of address is found, and nothing that only looks like one" {
  expect addresses(poster)
    == ["a.css", "b.css", "c.otf", "R&D \u{e9}\u{e9}.png", "d.svg#p", "e.svg#f"]
}

test "src is an address too, an unknown entity is kept, and an instruction is passed over" {
  expect addresses(`<svg><?app <use href="no"/> ?><img src="a&mine;&gt;&.png"/></svg>`)
    == ["a&mine;>&.png"]
}

test "a string in a style attribute may run over a line" {
  expect addresses("<svg style=\"font: 'My\r\nFont'; fill: url(a)\"/>") == ["a"]
}

test "an address is found in an entity that's used, and in a list of filters" {
  svg = each(
    `<!DOCTYPE svg [<!ENTITY st0 "fill:url(a.svg#p)">]><svg><g style="&st0;"/></svg>`,
    `<svg><g filter="blur(1px) url(a.svg#p)"/></svg>`,
  )
  expect addresses(svg) == ["a.svg#p"]
}

test "an SVG that's cut short anywhere is refused" {
  expect addresses(poster[..each(0..poster.size)]) fails Malformed { .. }
}

test "no damage makes the reader panic or hang" (position: u16, byte: u8) {
  var damaged = copy poster.bytes
  damaged[Int(position) % damaged.size] = byte
  _ = addresses(damaged) catch _ { [] }
}
