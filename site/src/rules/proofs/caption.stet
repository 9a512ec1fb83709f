// Why no two parts share a name. No title has a digit, so a name splits in only one way into a
// title and a number, and parts of one kind have different numbers.
part of caption

spec fn has_no_digit(title: [u8]) -> Bool {
  every byte in title { not byte.is_digit() }
}

proof fn titles_differ(a: Kind, b: Kind) {
  claim has_no_digit(a.title) and has_no_digit(b.title)
  claim a == b or a.title != b.title
}

proof fn labels_differ(a: [u8], m: Int, b: [u8], n: Int) {
  require has_no_digit(a) and has_no_digit(b) and m >= 0 and n >= 0
  claim if label(a, m) == label(b, n) { a == b and m == n }
}
