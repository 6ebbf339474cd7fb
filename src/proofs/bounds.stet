// Lemmas for the tree of boxes.
part of bounds

proof fn halves_reordered(a: [Entry], b: [Entry], half: Int) {
  require 0 <= half <= a.size and a.size == b.size
  require is_permutation(a[..half], b[..half]) and is_permutation(a[half..], b[half..])
  claim is_permutation(a, b)
}

proof fn reordered_positions(a: [Entry], b: [Entry], place: Bounds) {
  require is_permutation(a, b)
  claim is_permutation(positions_at(a, place), positions_at(b, place))
}

proof fn numbered_positions(entries: [Entry], boxes: [Bounds], place: Bounds) {
  require entries.size <= boxes.size
  require every i, entry in entries { entry.position == i and entry.bounds == boxes[i] }
  claim positions_at(entries, place)
    == range_list(0, entries.size).filter(i => overlap(boxes[i], place))
}
