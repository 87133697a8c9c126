// Tables and helpers that the tests share.

import ./rules { Table }

const practice_bytes: [u8] = embed "practice.table"

pub fn practice() -> Table { Table.parse(practice_bytes) }

// The practice table with more lines before it, so that they're numbered from 1.
pub fn practice_after(lines: Str) -> Table { Table.parse(concat([lines, "\n", practice_bytes])) }

// The practice table without the lines that begin with `keyword`.
pub fn practice_without(keyword: Str) -> Table {
  text = practice_bytes.utf8_lossy()
  Table.parse(text.lines().filter(line => not line.starts_with(keyword)).join("\n"))
}
