// A sign such as U+A78C has a capital, and others are the normal form of another character. Those
// have to match whatever the sign does.
test "no character is told apart from its capital, its lower case or its normal form" {
  for code in 0..0x10000 {
    c = Char.of(u32(code)) else continue
    if unicode.is_default_ignorable(c) or c == 'ı' { continue }  // Turkish ı has i's capital.

    name = "a{c}a"
    for retyped in [unicode.upper(name), unicode.lower(name), unicode.nfd(name)] {
      if retyped != name { expect (name, key(retyped)) == (name, key(name)) }
    }
  }
}

test "matching stops at these, which still get the warning" {
  (name, other) = each(
    ("Q'asa", "Qasa"),
    ("Q'asa", "Q\"asa"),
    ("N° 1", "N˚ 1"),
    ("N° 1", "N.º 1"),
    ("\"Alto\"", "«Alto»"),
    ("Alto-1", "Alto\u{2212}1"),
  )
  expect key(name) != key(other) and outline(name) == outline(other)
}
