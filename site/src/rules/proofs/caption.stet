// Why no two parts share a name. No title has a digit, so a name splits in only one way into a
// title and a number, and parts of one kind have different numbers.
part of caption

spec fn has_no_digit(title: [u8]) -> Bool {
  every byte in title { not byte.is_digit() }
}

proof fn titles_differ(a: Kind, b: Kind) {
  claim has_no_digit(a.title) and has_no_digit(b.title)
  claim a == b or a.title != b.title
}

proof fn numbers_differ(plan: Plan, first: Int, second: Int) {
  require 0 <= first < second < plan.parts.size
  claim number_of(plan, first) >= 0 and number_of(plan, second) >= 0
  claim if plan.parts[first].kind == plan.parts[second].kind {
    number_of(plan, first) != number_of(plan, second)
  }

  spec kind = plan.parts[first].kind
  count_join(plan.parts[..first], plan.parts[first..second], other => other.kind == kind)
  count_join(plan.parts[..second], plan.parts[second..], other => other.kind == kind)
  prove plan.parts[first..second][0].kind == kind
  prove plan.parts[second..][0] == plan.parts[second]
}

proof fn labels_differ(a: [u8], m: Int, b: [u8], n: Int) {
  require has_no_digit(a) and has_no_digit(b) and m >= 0 and n >= 0
  claim if label(a, m) == label(b, n) { a == b and m == n }

  first_digit(a, m)
  first_digit(b, n)
  if label(a, m) == label(b, n) and m > 0 and n > 0 {
    prove a.size == b.size
    prove a == label(a, m)[..a.size] and b == label(b, n)[..b.size]
    prove signed_decimal(m) == label(a, m)[a.size + 1..]
      and signed_decimal(n) == label(b, n)[b.size + 1..]
    distinct_ints_print_differently(m, n)
  }
}

proof fn first_digit(title: [u8], number: Int) {
  require has_no_digit(title) and number >= 0
  claim if number > 0 {
    label(title, number).size > title.size + 1
      and label(title, number)[title.size + 1].is_digit()
      and (every i in 0..=title.size { not label(title, number)[i].is_digit() })
  }
}
