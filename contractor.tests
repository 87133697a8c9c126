import unicode
import ./fixtures { braille_of, practice, practice_with, units_of, with_word_sign }

// Puts brackets around the letters that were contracted.
fn contracted(text: [u8], table: Table = practice()) -> Text {
  units_of(table, text)
    .map(unit => match unit.cells.last()?.cause {
      some(:contraction) => "[{unit.print.utf8_lossy()}]"
      some(:space) => " "
      else => unit.print.utf8_lossy()
    })
    .join("")
}

test "a contraction is used only in the parts of a word that it names" {
  expect contracted("can cans scan (can) can-do") == "[can] cans scan ([can]) [can]-[do]"
  expect contracted("con cone bacon icons") == "con [con]e bacon icons"
  expect contracted("ea eat sea seat") == "ea eat sea s[ea]t"
  expect contracted("ing ingot king kings") == "[in]g [in]got k[ing] k[ing]s"
}

test "the leftmost contraction wins, and then the longest" {
  expect contracted("thin then there smother") == "[th][in] [the]n [there] s[mother]"
  expect contracted("asthma mishaps") == "a[st]hma [mishap]s"
  expect contracted("ab abc", practice_with(at_top: "anywhere ab 1\nword abc 2")) == "[ab] [abc]"
}

test "an apostrophe inside a word doesn't end it" {
  expect contracted("can't can’t 'can' can''t") == "can't can’t '[can]' [can]''[t]"
  expect contracted("knowledge's knowledge' o'can") == "kn[ow]l[ed]ge's [knowledge]' o'can"
}

test "a digit, or a letter that the table lacks, doesn't end a word" {
  inside = each("2", "ç", "\u{301}", "\u{ad}z", "中")
  expect contracted("can{inside} z{inside}can") == "can{inside} z{inside}can"
  expect contracted(concat(["can", [u8(0xe7)]])) == "can\u{fffd}"
  expect contracted("can…") == "[can]…"
}

test "an invisible format character is a joiner" {
  expect contracted("can\u{ad}\u{ad}dle can\u{200b}do") == "[can]\u{ad}\u{ad}dle can\u{200b}do"
}

test "a letter, mark or digit of any script is part of a word" {
  // A capital, titlecase and modifier letter, a spacing and an enclosing mark, and an Arabic digit.
  inside = each("Ç", "\u{1c5}", "\u{2b0}", "\u{903}", "\u{20dd}", "\u{663}")
  expect contracted("can{inside} {inside}can") == "can{inside} {inside}can"
}

test "any other character that the table lacks ends a word" {
  outside = each("_", "‐", "[", "]", "«", "»", "@", "<", "€", "^", "😀", "½", "\u{c}", "\u{2028}")
  expect contracted("can{outside}can") == "[can]{outside}[can]"
}

test "no combining mark of any script follows a contraction, unless it's one of the table's letters" {
  var marks = List<Char>()
  for code in 0..0x110000 {
    char = Char.of(u32(code)) else continue
    if unicode.category(char) is :nonspacing_mark | :spacing_mark | :enclosing_mark {
      marks.push(char)
    }
  }

  kind = each("# unknown", "sign", "joiner", "letter")
  table = practice_with(at_top: marks.map(mark => "{kind} {mark} 4").join("\n"))
  longest = if kind == "letter" { "[the]" } else { "[th]e" }
  expect marks.size > 2000
  for mark in marks { expect contracted("the{mark}", table) == "{longest}{mark}" }
}

test "no contraction swallows a capital" {
  expect braille_of("The tHe É") == "⠠⠮ ⠞⠠⠓⠑ ⠠⠘⠌⠑"
  expect contracted("CAN THe") == "CAN THe"
}

test "a word of 500 characters gets the capital word sign, whatever is around it" {
  (before, after) = (each("", "'", "Oh-"), each("", "'", "' a", "''a", "-a".repeat(600)))
  expect braille_of(before + "Z".repeat(498) + "'Z" + after, with_word_sign())
    == braille_of(before) + "⠠⠠" + "⠵".repeat(498) + "⠄⠵" + braille_of(after)
}

test "a longer word keeps its capital signs, and so does a long one that ends in a small letter" {
  text = "Z".repeat(498) + each("ZZZ", "ZZ'Z", "Z".repeat(2000), "Zz", "'z", "ZZz", "Z'z", "ZZ'z")
  expect units_of(with_word_sign(), text) == units_of(practice(), text)
}

test "a number is marked, and so is what could be taken for more of it" {
  expect braille_of("31 3a 3A 3k 3.1") == "⠼⠉⠁ ⠼⠉⠰⠁ ⠼⠉⠠⠁ ⠼⠉⠅ ⠼⠉⠲⠼⠁"
  expect braille_of("c can") == "⠰⠉ ⠉"
}

test "what the table doesn't know is shown by its number" {
  expect braille_of("@") == "⠈⠿⠋⠙⠈⠿"
  expect braille_of("\u{0}") == "⠈⠿⠚⠈⠿"
  expect braille_of("\u{212a}") == "⠈⠿⠓⠙⠊⠚⠈⠿"  // The Kelvin sign, whose small form is k.
  expect braille_of([0xff]) == "⠘⠿⠃⠑⠑⠘⠿"
}
