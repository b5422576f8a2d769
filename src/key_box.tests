test plain {
  "c 12"                         => "C12"
  "12\u{a0}34"                   => "1234"  // a non-breaking space
  "\t12\u{202f}3\u{3000}4\r\n"   => "1234"
  "\u{feff}12\u{200b}3\u{ad}4\0" => "1234"  // None of these can be seen.
  "\u{ff43}\u{ff11}\u{ff12}"     => "C12"   // wide characters
  "é1"                           => "É1"
  "e\u{301}1"                    => "É1"
  "*0-12#"                       => "*0-12#"
}

// Otherwise a warden could be given a code that doesn't open the box.
test "each key of a keypad is kept" {
  for byte in u8('!')..='~' {
    key = "{Char(byte)}"
    expect plain("1{key}2") == "1{key.upper_ascii()}2"
  }
}

test "whatever character is typed, a code that's accepted has no space and nothing unseen in it" {
  for point in u32(0)..0x11_0000 {
    c = Char.of(point) else continue
    if not unicode.is_printable(c) { continue }
    typed = "1{c}2"
    if sealed("ann", Code(typed)) fails _ { continue }
    expect plain(typed).chars.all(it => not it.is_space() and not unicode.is_default_ignorable(it))
  }
}

// Unicode counts these as letters, marks or symbols, though they draw nothing.
test "a character that's drawn as a blank makes no difference" {
  blank =
    each("\u{2800}", "\u{3164}", "\u{ffa0}", "\u{13441}", "\u{13442}", "\u{16fe4}", "\u{1d159}")
  expect plain("48{blank}21") == "4821"
  expect sealed("ann", Code(blank)) fails _
}
