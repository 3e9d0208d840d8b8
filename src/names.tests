// The characters that XML 1.0 allows.
fn is_xml_char(code: Int) -> Bool {
  code is 0x9 | 0xa | 0xd | 0x20..=0xd7ff | 0xe000..=0xfffd | 0x10000..=0x10ffff
}

test "whatever a name may hold is allowed in XML, and doesn't break the line" {
  for code in 0..=0x10ffff {
    c = Char.of(u32(code)) else continue

    // Of Unicode's whitespace, that's the tab and each kind of line break.
    is_break = c.is_space() and c.is_unsafe_to_print()
    if is_one_line("a{c}b") { expect is_xml_char(code) and not is_break }
  }
}

test "putting text on one line changes just what a name can't hold" {
  for code in 0..=0x10ffff {
    c = Char.of(u32(code)) else continue
    expect on_one_line("a{c}b") == if is_one_line("a{c}b") { "a{c}b" } else { "a b" }
  }
}
