fn read_all(bytes: [u8]) -> List<Token> {
  var reader = Reader(Place {}, :paragraph), tokens = List<Token>()
  for byte in bytes {
    reader.push(byte)
    while reader.next(false) is some(token) { tokens.push(token) }
  }

  while reader.next(true) is some(token) { tokens.push(token) }
  tokens
}

fn outline(bytes: [u8]) -> Text {
  read_all(bytes)
    .map(token => match token.symbol {
      :char(char) => "{char}"
      :bad_byte(byte) => "<{byte}>"
      :gap(:between_words) => "_"
      :gap(:opens(style)) => "[{style.name}]"
      :gap(:ends_text) => "[end]"
    })
    .join("")
}

test "a blank line ends a paragraph, and one line end doesn't" {
  end = each("\n", "\r\n", "\r")
  expect outline("a \t b{end}c{end} {end}{end}d{end}") == "[paragraph]a_b_c[paragraph]d[end]"
}

test "a heading is one line that begins with a mark" {
  expect outline("# a b\nc\n#\td\n# e") == "[heading]a_b[paragraph]c[heading]d[heading]e"
  expect outline("\u{feff}# a") == "[heading]a"
}

test "a mark with no words on its line is a character" {
  expect outline("a\n# \nb") == "[paragraph]a_#_b"
  expect outline("# a\r#\u{3000}\t\r\r# b\n# ")
    == "[heading]a[paragraph]#[heading]b[paragraph]#[end]"
  expect outline("# #\n# \u{200b}") == "[heading]#[heading]\u{200b}"
}

test "a no-break space may follow a heading's mark" {
  expect outline("a\n#\u{a0}b\nc") == "[paragraph]a[heading]b[paragraph]c"
}

test "a paragraph that wraps just before a mark makes a heading, unless a space comes first" {
  expect outline("see\n# 5 here") == "[paragraph]see[heading]5_here"
  expect outline("see\n # 5 here") == "[paragraph]see_#_5_here"
}

test "any other # is a character" {
  expect outline("#1 # a\n # b\n## c\n#") == "[paragraph]#1_#_a_#_b_##_c_#"
}

test "an item goes on over unmarked lines, until a blank line, a heading or another item" {
  end = each("\n", "\r\n", "\r")
  expect outline("a{end}| b{end}c{end}|| d{end} e{end}{end}f")
    == "[paragraph]a[item]b_c[sub_item]d_e[paragraph]f"
  expect outline("\u{feff}| a{end}# b{end}|| c") == "[item]a[heading]b[sub_item]c"
}

test "any kind of space may follow an item's mark" {
  space = each("\t", "\u{a0}", "\u{3000}")
  expect outline("|{space}a\n||{space}b") == "[item]a[sub_item]b"
}

test "a paragraph that wraps just before a | makes an item, unless a space comes first" {
  expect outline("either\n| or") == "[paragraph]either[item]or"
  expect outline("either\n | or") == "[paragraph]either_|_or"
}

test "any other | is a character" {
  expect outline("|a | b\n||c\n||| d\n|# e\n#| f\n|\n||")
    == "[paragraph]|a_|_b_||c_|||_d_|#_e_#|_f_|_||"
  expect outline("| a\n|  \n||\t\n\n|| ") == "[item]a_|_||[paragraph]||[end]"
}

test "a line has one mark at most" {
  expect outline("| # a\n# | b\n|| |") == "[item]#_a[heading]|_b[sub_item]|"
}

test "a no-break space is a space, but other invisible characters are kept" {
  expect outline("a\u{a0}b\u{feff}\u{c}") == "[paragraph]a_b\u{feff}\u{c}"
}

test "bytes that aren't UTF-8 come out one at a time" {
  bytes: List<u8> = [0xe2, 0x82, 'a', 0xff, 0xc3, 0xa9, 0xf0, 0x9f]
  expect outline(bytes) == "[paragraph]<226><130>a<255>é<240><159>"
}

test "a place counts bytes, lines and characters" {
  expect read_all("\u{feff}é\r\n\né€x").last()?.from == Place { offset: 13, line: 3, column: 3 }
}

test "a place counts a mark's characters, whether or not it opens an item" {
  expect read_all("|| a").last()?.from == Place { offset: 3, line: 1, column: 4 }
  expect read_all("|| ").map(token => (token.from.column, token.to))
    == [(1, 0), (1, 1), (2, 2), (3, 3)]
}

test "the tokens cover every byte once" (bytes: List<u8>) {
  var at = 0
  for token in read_all(bytes) {
    expect token.from.offset == at
    at = token.to
  }

  expect at == bytes.size
}
