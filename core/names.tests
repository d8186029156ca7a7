const unseen = "\u{ad}\u{61c}\u{200b}\u{200e}\u{200f}\u{202a}\u{202b}\u{202c}\u{202d}\u{202e}"
  + "\u{2060}\u{2066}\u{2067}\u{2068}\u{2069}\u{feff}"

test "of all characters, just the unseen ones are ignored" {
  var ignored = ""
  for code in 0..=0x10ffff {
    c = Char.of(u32(code)) else continue
    if fold("a{c}b") == "ab" { ignored.push_char(c) }
  }

  expect ignored == unseen
}

test "an unseen character changes nothing, wherever it is" (drawn: Text) {
  for name in ["", " Zu\u{308}rich  Nord ", drawn.first_chars(20)] {
    for at in 0..=name.size {
      if not name.is_boundary(at) { continue }
      for mark in unseen.chars { expect fold("{name[..at]}{mark}{name[at..]}") == fold(name) }
    }
  }
}
