import ./shapes { cube, numbered, point, stl_text }

test "what's written reads back the same, whatever ends its lines" (triangles: List<Triangle>) {
  expect parse(stl_text(triangles).replace("\n", each("\n", "\r\n", "\r"))) == numbered(triangles)
}

test "the habits of different exporters are accepted" {
  text = """
    \u{FEFF}SOLID facet of a vertex
    FACET NORMAL nan -1.#IND 0 OUTER LOOP
    \tVERTEX 1.0e+000 -0 0  VERTEX 6.1e-17 2 0  VERTEX 0 0 3.
    ENDLOOP ENDFACET
    ENDSOLID
    """
  expect parse(text)
    == [Triangle { a: point(1, 0, 0), b: point(0, 2, 0), c: point(0, 0, 3), line: 2 }]
}

test "every solid in a file is read" {
  expect parse(stl_text(cube(0, 1)) + stl_text(cube(2, 3))).size == 24
}

test "a file that's cut off before its endsolid is refused" {
  text = stl_text(cube(0, 1)[..2])
  for size in 0..text.size - " shape\n".size { expect parse(text[..size]) fails _ }
}

test "a mistake is reported with its line" {
  start = "solid\nfacet normal 0 0 1\nouter loop\nvertex 0 0 0\nvertex 1 0 0\n"
  expect parse("") fails :cut_short("'solid'")
  expect parse("v 0 0 0") fails :unexpected(1, "'solid'")
  expect parse("{start}endloop") fails :unexpected(6, "'vertex'")
  expect parse("{start}vertex 0 nan 0") fails :unexpected(6, "a coordinate")
  expect parse("{start}vertex 0 -1.1e9 0") fails :too_far(6)
  expect parse("{start}vertex 1 1 0\nvertex 0 1 0") fails :unexpected(7, "'endloop'")
  expect parse("solid\nendsolid\nfacet") fails :unexpected(3, "'solid'")
}

test "a binary file is refused, even if it begins with solid" {
  expect parse(concat(["solid".pad_end(80), [1, 0, 0, 0], "x".repeat(50)])) fails :binary
}
