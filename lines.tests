import ./fixtures { lines_of, practice_after }

// Each line's print, with _ for a gap and ~ where a word is divided.
fn broken(text: Str) -> List<Text> {
  lines_of(text, 16).map(line => {
    print = line.units.map(unit => if unit.gap is none { unit.print.utf8_lossy() } else { "_" })
    print.join("") + if line.is_divided { "~" } else { "" }
  })
}

test "a word that fits exactly stays, and one that doesn't moves down whole" {
  expect broken("aaaaaaa bbbbbb cc") == ["_aaaaaaa_bbbbbb", "_cc"]
  expect broken("aaaaaaa bbbbbbb cc") == ["_aaaaaaa", "_bbbbbbb_cc"]
  expect broken("a bbbbbbbbbbbbbbbb ") == ["_a", "_bbbbbbbbbbbbbbbb_"]
}

test "only a word that's longer than a line is divided, and never inside a unit" {
  expect broken("a bbbbbbbbbbbbbbbbb c") == ["_a", "_bbbbbbbbbbbbbbb~", "bb_c"]
  expect broken("aaaaaaaaaaaaBbb") == ["_aaaaaaaaaaaa~", "Bbb"]
}

test "each block begins a line, and its later lines keep its style" {
  lines = lines_of("# aaaaaaaaaa bbbbbbbbbb\nc\n\nd", 16)
  expect lines.map(line => line.style()) == [:heading, :heading, :paragraph, :paragraph]
  expect lines.map(line => line.opens_block()) == [true, false, true, true]
}

test "spacing alone makes no line" { expect broken(each("", " \n\n")).is_empty() }

test "a # alone makes a line" { expect broken("# ") == ["_#_"] }

test "the narrowest line has room for the widest unit" {
  wide = "1-1-1-1-1-1-1-1-1-1-1-1-1-1-1"
  table = practice_after(each("", "sign @ {wide}", "anywhere zz {wide}"))
  width = narrowest(table)
  for line in lines_of("\u{10ffff}1\u{10ffff}1@1zzZz", width, table) {
    expect width_of(line.units) + Int(line.is_divided) <= width
  }
}
