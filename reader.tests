fn read_all(bytes: [u8]) -> List<Token> {
  var reader = Reader(Place {}, :paragraph), tokens = List<Token>()
  for byte in bytes {
    reader.push(byte)
    while reader.next(false) is some(token) { tokens.push(token) }
  }

  while reader.next(true) is some(token) { tokens.push(token) }
  tokens
}

fn outline(bytes: [u8]) -> Text {
  read_all(bytes)
    .map(token => match token.symbol {
      :char(char) => "{char}"
      :bad_byte(byte) => "<{byte}>"
      :gap(:between_words) => "_"
      :gap(:opens(style)) => "[{style.name}]"
      :gap(:ends_text) => "[end]"
    })
    .join("")
}

test "a blank line ends a paragraph, and one line end doesn't" {
  end = each("\n", "\r\n", "\r")
  expect outline("a \t b{end}c{end} {end}{end}d{end}") == "[paragraph]a_b_c[paragraph]d[end]"
}

test "a heading is one line that begins with a mark" {
  expect outline("# a b\nc\n#\td\n# e") == "[heading]a_b[paragraph]c[heading]d[heading]e"
  expect outline("\u{feff}# a") == "[heading]a"
}

test "a mark with no words on its line is a character" {
  expect outline("a\n# \nb") == "[paragraph]a_#_b"
  expect outline("# a\r#\u{3000}\t\r\r# b\n# ")
    == "[heading]a[paragraph]#[heading]b[paragraph]#[end]"
  expect outline("# #\n# \u{200b}") == "[heading]#[heading]\u{200b}"
}

test "a no-break space may follow a heading's mark" {
  expect outline("a\n#\u{a0}b\nc") == "[paragraph]a[heading]b[paragraph]c"
}

test "a paragraph that wraps just before a mark makes a heading, unless a space comes first" {
  expect outline("see\n# 5 here") == "[paragraph]see[heading]5_here"
  expect outline("see\n # 5 here") == "[paragraph]see_#_5_here"
}

test "any other # is a character" {
  expect outline("#1 # a\n # b\n## c\n#") == "[paragraph]#1_#_a_#_b_##_c_#"
}

test "a no-break space is a space, but other invisible characters are kept" {
  expect outline("a\u{a0}b\u{feff}\u{c}") == "[paragraph]a_b\u{feff}\u{c}"
}

test "bytes that aren't UTF-8 come out one at a time" {
  bytes: List<u8> = [0xe2, 0x82, 'a', 0xff, 0xc3, 0xa9, 0xf0, 0x9f]
  expect outline(bytes) == "[paragraph]<226><130>a<255>é<240><159>"
}

test "a place counts bytes, lines and characters" {
  expect read_all("\u{feff}é\r\n\né€x").last()?.from == Place { offset: 13, line: 3, column: 3 }
}

test "the tokens cover every byte once" (bytes: List<u8>) {
  var at = 0
  for token in read_all(bytes) {
    expect token.from.offset == at
    at = token.to
  }

  expect at == bytes.size
}
