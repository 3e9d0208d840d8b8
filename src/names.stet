// The text that input files may put in menus and file names.

// ElementTree would write characters that XML forbids, so they're refused as they come in.
pub type Name = Text
  where not it.is_blank(), "can't be blank",
    is_one_line(it), "has to be one line, with no control characters"

// The key of a menu or a service, which names a file. Some disks can't tell capitals apart.
pub type Slug = Text where is_slug(it), "has to be made of a-z, 0-9, - and _"

fn is_one_line(text: Str) -> Bool { not text.chars.any(c => is_forbidden(c)) }

fn is_forbidden(c: Char) -> Bool {
  Int(c) is 0..=0x1f | 0x7f..=0x9f | 0x2028 | 0x2029 | 0xfffe | 0xffff
}

// Each character that a name can't hold becomes a space.
pub fn on_one_line(text: Str) -> Text {
  var line = ""
  for c in text.chars {
    line.push_char(if is_forbidden(c) { ' ' } else { c })
  }

  line
}

fn is_slug(text: Str) -> Bool {
  not text.is_empty() and text.bytes.all(c => c is 'a'..='z' | '0'..='9' | '-' | '_')
}

expect is_one_line("Crème brûlée & <friends> 🍮")
expect not is_one_line("a\nb") and not is_one_line("a\u{0}") and not is_one_line("a\u{ffff}")
expect is_slug("late-night_2")
expect not is_slug("") and not is_slug("..") and not is_slug("a/b") and not is_slug("Lunch")
