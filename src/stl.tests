import ./shapes { cube, numbered, point, stl_text }

test "what's written reads back the same, whatever ends its lines" (triangles: List<Triangle>) {
  expect parse(stl_text(triangles).replace("\n", each("\n", "\r\n", "\r"))) == numbered(triangles)
}

test "the habits of different exporters are accepted" {
  text = """
    \u{FEFF}SOLID facet of a vertex
    FACET NORMAL nan -1.#IND 0 OUTER LOOP
    \tVERTEX 1.0e+000 -0 0  VERTEX 6.1e-17 2 0  VERTEX 0 0 3.
    ENDLOOP ENDFACET
    ENDSOLID
    """
  expect parse(text)
    == [Triangle { a: point(1, 0, 0), b: point(0, 2, 0), c: point(0, 0, 3), line: 2 }]
}

test "every solid in a file is read" {
  expect parse(stl_text(cube(0, 1)) + stl_text(cube(2, 3))).size == 24
}

test "a file that's cut off before its endsolid is refused" {
  text = stl_text(cube(0, 1)[..2])
  for size in 0..text.size - " shape\n".size { expect parse(text[..size]) fails _ }
}

test "a mistake is reported with its line" {
  start = "solid\nfacet normal 0 0 1\nouter loop\nvertex 0 0 0\nvertex 1 0 0\n"
  expect parse("") fails :cut_short("'solid'")
  expect parse("v 0 0 0") fails :unexpected(1, "'solid'")
  expect parse("{start}endloop") fails :unexpected(6, "'vertex'")
  expect parse("{start}vertex 0 nan 0") fails :unexpected(6, "a coordinate")
  expect parse("{start}vertex 0 -1.1e9 0") fails :too_far(6)
  expect parse("{start}vertex 1 1 0\nvertex 0 1 0") fails :unexpected(7, "'endloop'")
  expect parse("solid\nendsolid\nfacet") fails :unexpected(3, "'solid'")
}

test "a binary file is refused, even if it begins with solid" {
  expect parse(concat(["solid".pad_end(80), [1, 0, 0, 0], "x".repeat(50)])) fails :binary
}

fn on_one_line(triangles: [Triangle]) -> Text { stl_text(triangles).replace("\n", " ") }

test "a solid on the line of an endsolid is refused, and not skipped as its name" {
  first = stl_text(cube(0, 1)).trim_end() + each(" ", "\t", "")
  second = on_one_line(cube(2, 3))
  expect parse(
    first + each(second, second.upper_ascii()) + each("", "\n", "\r\n")
  ) fails :hidden_in_name(86)
}

test "so is one that's cut off partway along that line" {
  first = stl_text(cube(0, 1)).trim_end()
  second = on_one_line(cube(2, 3)[..2])
  for size in "solid shape facet normal".size..second.size {
    expect parse("{first} {second[..size]}") fails :hidden_in_name(86)
  }
}

test "triangles on the line that opens a solid are refused too" {
  hidden = on_one_line(cube(2, 3))
  start = each(hidden, hidden.replace("endsolid", ""), hidden.replace("normal", ""))
  expect parse(start + stl_text(cube(0, 1))) fails :hidden_in_name(1)
}

test "a name may use STL's ordinary words, and needn't be repeated" {
  name = each(
    "",
    "my solid part",
    "outer loop",
    "vertex 1",
    "normal facet",
    "Büste (2).stl",
    "bookendsolid",
    "end facet",
  )
  text = stl_text(cube(0, 1))
  expect parse(text.replace("shape", name)) == cube(0, 1)
  expect parse(text.replace("endsolid shape", "endsolid {name}")) == cube(0, 1)
}

test "a name can't have endfacet in it, in any case, even inside a longer word" {
  name = each("endfacet", "bookendfacet", "EndFacets", "my xENDFACETx part")
  text = stl_text(cube(0, 1))
  expect parse(text.replace("shape", name)) fails :hidden_in_name(1)
  expect parse(text.replace("endsolid shape", "endsolid {name}")) fails :hidden_in_name(86)
}

test "whichever lines are run together, a file is read whole or refused" (is_joined: [Bool; 27]) {
  var text = ""
  for at, line in stl_text(cube(0, 1)[..1]).repeat(3).lines() {
    text += line + if is_joined[at] { " " } else { "\n" }
  }

  // Each solid has nine lines, and its name ends the first and the last.
  if [0, 8, 9, 17, 18].any(at => is_joined[at]) {
    expect parse(text) fails _
  } else {
    expect parse(text).size == 3
  }
}

// Two solids of two triangles each, in the layouts that a file may have before it's damaged.
fn layouts() -> List<Text> {
  indented = stl_text(cube(0, 1)[..2]) + stl_text(cube(2, 3)[..2])
  flush = indented.lines().map(line => line.trim()).join("\n")
  [indented, flush, flush.upper_ascii(), flush.replace(" shape", "").replace(" ", "\n")]
}

// `is_lost` is asked about the break that comes before each line but the first.
fn expect_whole_or_refused(text: Str, is_lost: fn(Int) -> Bool) {
  var damaged = ""
  for at, line in text.lines() {
    damaged += if at == 0 or is_lost(at) { line } else { "\n{line}" }
  }

  triangles = parse(damaged) catch _ { return }
  expect numbered(triangles) == numbered(parse(text))
}

test "whichever run of line breaks is deleted, a file is read whole or refused" {
  text = layouts()[each(0..4)]
  expect parse(text).size == 4
  for last in 0..text.lines().size {
    for first in 0..=last { expect_whole_or_refused(text, at => first <= at <= last) }
  }
}

test "so is one that has lost several runs" (runs: List<(u8, u8)>) {
  text = layouts()[each(0..4)]
  count = text.lines().size
  expect_whole_or_refused(text, at => {
    runs.any(((first, size)) => 0 <= at - Int(first) % count <= Int(size) % count)
  })
}
