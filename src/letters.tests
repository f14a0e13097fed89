import ./characters { retyped }

expect make_plain("«Œuf» “cœur” ‘a’ – — − … âêîôûëïç ÂÊÎÔÛËÏ é Ç")
  == `"OEuf" "coeur" 'a' - - - ... aeioueic AEIOUEI é Ç`

test "of all the code points, just the owner's 29 are replaced" {
  var count = 0
  for plane in 0..=16 {
    var text = ""
    for code in plane << 16..(plane + 1) << 16 {
      c = Char.of(u32(code)) else continue
      text.push_char(c)
      if replacement_for(c) is not none { count += 1 }
    }

    expect make_plain(text) == retyped(text)
  }

  expect count == 29
}

// An accent that's typed apart from its letter isn't one of them.
expect make_plain("de\u{301}po\u{302}t") == "de\u{301}po\u{302}t"
