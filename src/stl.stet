// Reads the text form of STL.
import ./billionths
import ./geometry { Coordinate, Point, Triangle }

pub type Error =
  | binary
  | unexpected(line: Int, wanted: Text)
  | cut_short(wanted: Text)
  | too_far(line: Int)
  | hidden_in_name(line: Int)

pub fn Error.message(self) -> Text {
  match self {
    :binary => "this isn't text; if it's a binary STL, export it again as text (ASCII) STL"
    :unexpected(line, wanted) => "line {line}: expected {wanted}"
    :cut_short(wanted) => "the file ends too soon: expected {wanted}"
    :too_far(line) => "line {line}: a coordinate is more than a billion units from zero"
    :hidden_in_name(line) =>
      "line {line}: more of the mesh follows a solid's name; start a new line after each name"
  }
}

// Returns the triangles of all the file's solids.
pub fn parse(contents: [u8]) -> List<Triangle> {
  // A binary file's header may begin with "solid" too, but its count of triangles has a zero byte.
  if contents.has(0) { fail Error.binary }

  var words = Words { rest: contents.strip_prefix("\u{FEFF}") else contents }
  var triangles = List<Triangle>()
  loop {
    words.keyword("solid")
    words.skip_name()
    loop {
      word = words.next()
      if word.equals_no_case_ascii("endsolid") { break }
      if not word.equals_no_case_ascii("facet") { fail words.error(word, "'facet' or 'endsolid'") }
      triangles.push(words.facet())
    }

    words.skip_name()
    words.skip_space()
    if words.rest.is_empty() { return triangles }
  }
}

// The part of a file that's still to be read, and the line on which it begins.
type Words { rest: [u8], line: Int = 1 }

// Reads what follows the word "facet".
fn Words.facet(edit self) -> Triangle {
  line = @line

  // Exporters often leave the normal as zeros or NaN, so only the order of the corners counts.
  @keyword("normal")
  for _ in 0..3 {
    if has_endfacet(@next()) { fail Error.unexpected(@line, "a normal") }
  }

  @keyword("outer")
  @keyword("loop")
  triangle = Triangle { a: @vertex(), b: @vertex(), c: @vertex(), line }
  @keyword("endloop")
  @keyword("endfacet")
  triangle
}

fn Words.vertex(edit self) -> Point {
  @keyword("vertex")
  Point { x: @coordinate(), y: @coordinate(), z: @coordinate() }
}

fn Words.coordinate(edit self) -> Coordinate {
  word = @next()
  number = billionths.parse(word, :half_even) else fail @error(word, "a coordinate")
  Coordinate.of(number) else fail Error.too_far(@line)
}

fn Words.keyword(edit self, wanted: Str) {
  word = @next()
  if not word.equals_no_case_ascii(wanted) { fail @error(word, "'{wanted}'") }
}

fn Words.error(self, found: [u8], wanted: Str) -> Error {
  if found.is_empty() { :cut_short(wanted) } else { :unexpected(@line, wanted) }
}

// Returns the next word, which is empty at the end of the file.
fn Words.next(edit self) -> [u8] {
  @skip_space()
  size = @rest.find_where(byte => byte.is_space()) else @rest.size
  word = @rest[..size]
  @rest = @rest[size..]
  word
}

fn Words.skip_space(edit self) {
  while @rest.first() is some(byte) and byte.is_space() {
    @rest = @rest[1..]
    if byte == '\n' or (byte == '\r' and not @rest.starts_with("\n")) { @line += 1 }
  }
}

// A solid's name is the rest of its line. If line breaks were lost, that may hold a whole piece,
// and skipping it would leave a mesh that's watertight but too small.
fn Words.skip_name(edit self) {
  size = @rest.find_where(byte => byte is '\n' | '\r') else @rest.size
  if has_mesh_words(@rest[..size]) { fail Error.hidden_in_name(@line) }
  @rest = @rest[size..]
}

// The other keywords, such as "solid" and "outer loop", could well be in a real name.
fn has_mesh_words(name: [u8]) -> Bool {
  var is_after_facet = false
  for word in name.words() {
    if has_endfacet(word) or word.equals_no_case_ascii("endsolid") { return true }
    if is_after_facet and word.equals_no_case_ascii("normal") { return true }
    is_after_facet = word.equals_no_case_ascii("facet")
  }

  false
}

// Words run together where line breaks were deleted, so one that's skipped may hold whole
// triangles.
fn has_endfacet(word: [u8]) -> Bool {
  for end in "endfacet".size..=word.size {
    if word[end - "endfacet".size..end].equals_no_case_ascii("endfacet") { return true }
  }

  false
}
