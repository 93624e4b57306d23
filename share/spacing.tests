test "just Unicode's default-ignorable characters are left out, and the rest are kept or spaces" {
  ranges = unicode.property_ranges("Default_Ignorable_Code_Point") else panic("it's known")
  var ignorable = Set<Int>()
  for range in ranges.chunks(2) {
    for code in range[0]..=range[1] { ignorable.add(code) }
  }

  for code in 0..=0x10ffff {
    char = Char.of(code) else continue
    expected = if ignorable.has(code) {
      ""
    } else if char.is_space() or code == 0x2800 {
      " "
    } else {
      "{char}"
    }

    expect drawn("a{char}b") == "a{expected}b"
    expect is_blank(" {char}{char}") == (expected == "" or expected == " ")
  }
}
