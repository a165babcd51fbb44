test "a difference that can be seen makes another name" {
  (one, other) = each(
    ("Otter Brook", "OtterBrook"),
    ("Otter Brook", "Otter\u{200b}Brook"),
    ("Otter Brook", "Otter-Brook"),
    ("köprü", "kopru"),
    ("niża", "niza"),
    ("niė", "nie"),
  )
  expect name_key(one) != name_key(other)
}

test "no letter of any alphabet makes another name in its other case" {
  for code in 0..0x20000 {
    char = Char.of(u32(code)) else continue
    if unicode.is_upper(char) or unicode.is_lower(char) {
      name = "a{char}b"
      expect name_key(unicode.upper(name)) == name_key(name)
      expect name_key(unicode.lower(name)) == name_key(name)
    }
  }
}

test "I, İ, ı and i are one letter under any accent, and every accent but their dot matters" {
  letter = each("I", "İ", "ı", "i")
  for code in 0x300..=0x344 {
    accent = Char.of(u32(code)) else panic("it's a character")
    name = "k{letter}{accent}r"
    expect name_key(name) == name_key("ki{accent}r")
    expect name_key(name) == name_key(unicode.nfd(name))
    expect (name_key(name) == name_key("kir")) == (accent == '\u{307}')
  }
}
