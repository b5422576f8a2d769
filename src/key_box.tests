test plain {
  "c 12"                         => "C12"
  "12\u{a0}34"                   => "1234"  // a non-breaking space
  "\t12\u{202f}3\u{3000}4\r\n"   => "1234"
  "\u{feff}12\u{200b}3\u{ad}4\0" => "1234"  // None of these can be seen.
  "\u{ff43}\u{ff11}\u{ff12}"     => "C12"   // wide characters
  "é1"                           => "É1"
  "e\u{301}1"                    => "É1"
  "*0-12#"                       => "*0-12#"
}

// Otherwise a warden could be given a code that doesn't open the box.
test "each key of a keypad is kept" {
  for byte in u8('!')..='~' {
    key = "{Char(byte)}"
    expect plain("1{key}2") == "1{key.upper_ascii()}2"
  }
}
