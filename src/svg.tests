fn addresses(svg: [u8]) -> List<Text> {
  var found = List<Text>()
  each_address(svg, address => found.push(address.utf8_lossy()))
  found
}

const poster = """
  <?xml version="1.0"?><?xml-stylesheet type="text/css" href="a.css"?>
  <!DOCTYPE svg PUBLIC "-//W3C" "svg11.dtd" [ <!-- it's --> <!ENTITY ns "<use href='no'>"> ]>
  <svg xmlns:xlink="http://www.w3.org/1999/xlink" aria-label="it's url(no)">
    <!-- <image href="no"/> -->
    <style>@import &quot;b.css&quot;; <![CDATA[ @font-face \{ src: url(c.otf) } ]]></style>
    <a href="https://no.example"><image xlink:href = 'R&amp;D &#233;&#xe9;.png'/></a>
    <rect fill="url(d.svg#p)" style="filter: url(&apos;e.svg#f&apos;)"></rect>
    <text>url(no) &lt;image href="no"/></text>
  </svg>
  """

test "every kind of address is found, and nothing that only looks like one" {
  expect addresses(poster)
    == ["a.css", "b.css", "c.otf", "R&D \u{e9}\u{e9}.png", "d.svg#p", "e.svg#f"]
}

test "src is an address too, an unknown entity is kept, and an instruction is passed over" {
  expect addresses(`<svg><?app <use href="no"/> ?><img src="a&mine;&gt;&.png"/></svg>`)
    == ["a&mine;>&.png"]
}

test "a string in a style attribute may run over a line" {
  expect addresses("<svg style=\"font: 'My\r\nFont'; fill: url(a)\"/>") == ["a"]
}

test "an address is found in an entity that's used, and in a list of filters" {
  svg = each(
    `<!DOCTYPE svg [<!ENTITY st0 "fill:url(a.svg#p)">]><svg><g style="&st0;"/></svg>`,
    `<svg><g filter="blur(1px) url(a.svg#p)"/></svg>`,
  )
  expect addresses(svg) == ["a.svg#p"]
}

// The ways to link to the file a. The link is `value`, which may be moved into an entity.
table Link | before: Str       | value: Str                            | after: Str {
  picture  | ""                | "<image href='a'/>"                   | ""
  escaped  | "<g style='"      | "fill: url(&#97;)"                    | "'/>"
  sheet    | "<style>"         | "@IMPORT 'a';"                        | "</style>"
  fill     | "<g fill='"       | "url(a) red"                          | "'/>"
  filter   | "<g filter='"     | "blur(1px) url(a)"                    | "'/>"
  mask     | "<g mask='"       | "luminance url(a)"                    | "'/>"
  set      | "<g style='"      | "mask: image-set(&quot;a&quot; 1x)"   | "'/>"
  webkit   | "<style>"         | "g \{ mask: -webkit-image-set('a') }" | "</style>"
  mask_set | "<g mask-image='" | "image-set(&quot;a&quot;)"            | "'/>"
  styled   | ""                | "<g style='mask: url(a)'/>"           | ""
}

type Place = in_place | entity | entity_in_entity | unused_entity

test "a link is found however it's written, and wherever it's kept" {
  link = each(Link.all)
  place = each(Place.all)
  (entities, used) = match place {
    :in_place => (copy "", link.value)
    :entity => ("<!ENTITY e \"{link.value}\">", "&e;")
    :entity_in_entity => ("<!ENTITY f '&e;'>\n<!ENTITY\n  e \"{link.value}\">", "&f;")
    :unused_entity => ("<!ENTITY e \"{link.value}\"><!ENTITY ee \"Bob's\">", "&ee;")
  }

  found = addresses("<!DOCTYPE svg [{entities}]><svg>{link.before}{used}{link.after}</svg>")
  expect found.join(" ") == if place is :unused_entity { "" } else { "a" }
}

test "an entity that's kept in another file is a link to it" {
  source = each("SYSTEM", "PUBLIC 'no'")
  expect addresses("<!DOCTYPE svg [<!ENTITY e {source} 'a.svg'>]><svg>&e;</svg>") == ["a.svg"]
}

test "an SVG that's cut short anywhere is refused" {
  expect addresses(poster[..each(0..poster.size)]) fails Malformed { .. }
}

test "no damage makes the reader panic or hang" (position: u16, byte: u8) {
  var damaged = copy poster.bytes
  damaged[Int(position) % damaged.size] = byte
  _ = addresses(damaged) catch _ { [] }
}
