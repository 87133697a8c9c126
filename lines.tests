import ./fixtures { lines_of, practice_with }

// Each line's print, with _ for a gap and ~ where a word is divided.
fn broken(text: Str) -> List<Text> {
  lines_of(text, 18).map(line => {
    print = line.units.map(unit => if unit.gap is none { unit.print.utf8_lossy() } else { "_" })
    print.join("") + if line.is_divided { "~" } else { "" }
  })
}

test "a word that fits exactly stays, and one that doesn't moves down whole" {
  expect broken("aaaaaaaaa bbbbbb cc") == ["_aaaaaaaaa_bbbbbb", "_cc"]
  expect broken("aaaaaaaaa bbbbbbb cc") == ["_aaaaaaaaa", "_bbbbbbb_cc"]
  expect broken("a bbbbbbbbbbbbbbbbbb ") == ["_a", "_bbbbbbbbbbbbbbbbbb_"]
}

test "only a word that's longer than a line is divided, and never inside a unit" {
  expect broken("a bbbbbbbbbbbbbbbbbbb c") == ["_a", "_bbbbbbbbbbbbbbbbb~", "bb_c"]
  expect broken("aaaaaaaaaaaaaaBbb") == ["_aaaaaaaaaaaaaa~", "Bbb"]
}

test "a word that's too long for a runover stays whole if it fits where it stands" {
  expect broken("| a {"z".repeat(16)} c") == ["_a_{"z".repeat(16)}", "_c"]
  expect broken("| a {"z".repeat(17)} c") == ["_a", "_{"z".repeat(13)}~", "zzzz_c"]
}

test "a word that fills a runover exactly isn't divided" {
  expect broken("|| aaa {"z".repeat(14)}") == ["_aaa", "_{"z".repeat(14)}"]
  expect broken("|| aaa {"z".repeat(15)}") == ["_aaa", "_{"z".repeat(13)}~", "zz"]
}

test "an item's first word is divided if it doesn't fit the first row" {
  expect broken("| {"z".repeat(19)}") == ["_{"z".repeat(17)}~", "zz"]
  expect broken("|| {"z".repeat(16)}") == ["_{"z".repeat(16)}"]
  expect broken("|| {"z".repeat(17)}") == ["_{"z".repeat(15)}~", "zz"]
}

test "each block begins a line, and its later lines keep its style" {
  lines = lines_of("# aaaaaaaaaa bbbbbbbbbb\nc\n\nd", 18)
  expect lines.map(line => line.style()) == [:heading, :heading, :paragraph, :paragraph]
  expect lines.map(line => line.opens_block()) == [true, false, true, true]
}

test "spacing alone makes no line" { expect broken(each("", " \n\n")).is_empty() }

test "a # alone makes a line" { expect broken("# ") == ["_#_"] }

test "the narrowest line has room for the widest unit" {
  wide = "1-1-1-1-1-1-1-1-1-1-1-1-1-1-1"
  table = practice_with(at_top: each("", "sign @ {wide}", "anywhere zz {wide}"))
  width = narrowest(table)
  mark = each("", "| ", "|| ")
  for line in lines_of("{mark}\u{10ffff}1\u{10ffff}1@1zzZz", width, table) {
    expect width_of(line.units) + Int(line.is_divided) <= width
  }
}
