fn names_in(addresses: [Str]) -> List<Text> {
  css = addresses.map(address => "src: url('{address}');").join("")
  linked_files("a.css", :css, css).map(need => need.name)
}

test "an address becomes a file's name, once" {
  expect names_in(["my%20logo.svg#a", " my logo.svg?v=2", "100%.png"])
    == ["my logo.svg", "100%.png"]
}

test "what's in the artwork itself isn't needed" {
  expect names_in(["", "#shadow", "DATA:image/png;base64,AAAA"]).is_empty()
}
