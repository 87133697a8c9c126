// Turns bytes into characters and the gaps between them, and finds where each block begins.

import unicode
import ./meaning { LaterBytes }

// A position in the source. `offset` counts bytes from 0. `line` and `column` count from 1, and a
// column is a character.
pub data Place { offset: Size = 0, line: Size = 1, column: Size = 1 }

// Bookmarks that C has stored hold these by their numbers, so a new case goes last.
pub type Style = paragraph | heading | item | sub_item

// A whole run of spacing and marks, however long it is.
pub type Gap = between_words | opens(Style) | ends_text

pub type Symbol = char(Char) | bad_byte(u8) | gap(Gap)

// `to` is the offset after the token, and `style` is that of the block that was open before it.
pub data Token { from: Place, to: Size, style: Style, symbol: Symbol }

// Enough for any UTF-8 character, even after a mark or a carriage return.
const lookahead = 6

// What can begin a line to open a block. Each is `size` of one ASCII character.
table MarkKind | char: Char | size: Size | opens: Style {
  hash         | '#'        | 1          | :heading
  bar          | '|'        | 1          | :item
  two_bars     | '|'        | 2          | :sub_item
}

type Mark { from: Place, kind: MarkKind }

type OpenGap { from: Place, opens: Style? = none }

// `mark` began this line, and has had only spaces after it. Those can go on for any length, so it's
// held back, with the `gap` before it, until what ends them says what it is.
pub type Reader {
  unread: List<u8> = [],
  place: Place,
  style: Style,
  gap: OpenGap?,
  mark: Mark? = none,
}
  claim if @mark is some(mark) {
    mark.from.offset + mark.kind.size <= @place.offset and @place.column > 1
  }

// Starts at the beginning of the text, or where an earlier reader's token began.
pub fn Reader.new(place: Place, style: Style) -> Reader {
  gap: OpenGap? = if place.offset == 0 { OpenGap { from: place, opens: :paragraph } } else { none }
  Reader { place, style, gap }
}

// The offset of the next byte to push.
pub fn Reader.wanted(self) -> Int { @place.offset + @unread.size }

// The offset up to which tokens have been given out.
spec fn Reader.covered(self) -> Int {
  if @gap is some(gap) { gap.from.offset } else { (@mark?.from else @place).offset }
}

// The symbols that are still to come, if `later` is the rest of the text.
pub spec fn Reader.to_come(self, later: [u8]) -> [Symbol] {
  text = @unread + later
  mark = @mark else return meaning.symbols(text, @place.offset, @place.column, @gap is not none)
  gap: [Symbol] = if @gap is none { [] } else { [:gap(:between_words)] }
  chars: [Symbol] = match mark.kind {
    :hash => [:char('#')]
    :bar => [:char('|')]
    :two_bars => [:char('|'), :char('|')]
  }

  rest = meaning.symbols(text, @place.offset, @place.column, true)
  if meaning.line_has_words(text) { rest } else { gap + chars + rest }
}

spec fn Reader.is_at_spacing(self, later: [u8]) -> Bool {
  @unread.size > 0
    and meaning.first_spacing(@unread + later, @place.offset, @place.column) is not none
}

pub fn Reader.push(edit self, byte: u8) {
  claim @wanted() == (old self).wanted() + 1
  claim every later: LaterBytes {
    @to_come(later.bytes) == (old self).to_come([byte] + later.bytes)
  }

  @unread.push(byte)
}

// Returns the next token, or none until more bytes are pushed. `is_last` says that none will be.
pub fn Reader.next(edit self, is_last: Bool) -> Token? {
  // Each token starts where the last one ended, and the last of all ends with the text.
  claim @wanted() == (old self).wanted()
  claim if result is some(token) {
    token.from.offset == (old self).covered() and token.to == @covered()
  } else {
    @covered() == (old self).covered() and (not is_last or @covered() == @wanted())
  }

  // Whatever comes later, the tokens are those of the whole text.
  claim every later: LaterBytes {
    if not is_last or later.bytes.size == 0 {
      (old self).to_come(later.bytes) == plain_symbols(result) + @to_come(later.bytes)
    }
  }

  claim if is_last and result is none { @to_come([]).size == 0 }

  while @unread.size >= lookahead or (is_last and @unread.size > 0) {
    invariant @covered() == (old self).covered()
    invariant every later: LaterBytes {
      if not is_last or later.bytes.size == 0 {
        (old self).to_come(later.bytes) == @to_come(later.bytes)
      }
    }

    if @mark is some(mark) {
      if @unread[0] is '\r' | '\n' { return @read_mark(mark) }
      @look_past_mark(mark)
    } else if not @skip_spacing() {
      if @gap is none { return @read_symbol() }
      return @close_gap(@gap_kind())
    }
  }

  if not is_last { return none }
  if @mark is some(mark) { @read_mark(mark) } else { @close_gap(:ends_text) }
}

pub spec fn plain_symbols(token: Token?) -> [Symbol] {
  if token is some(given) { [meaning.plain(given.symbol)] } else { [] }
}

fn Reader.read_symbol(edit self) -> Token {
  require @unread.size > 0
  claim (result.symbol, result.to - result.from.offset) == meaning.first_symbol(old @unread)
  claim every later: LaterBytes {
    if (old @unread).size >= lookahead or later.bytes.size == 0 {
      if @gap is none and @mark is none and not (old self).is_at_spacing(later.bytes) {
        (old self).to_come(later.bytes) == [result.symbol] + @to_come(later.bytes)
      }
    }
  }

  var symbol = Symbol.bad_byte(@unread[0]), size = 1
  if @unread.decode_char(0) is some((char, char_size)) { (symbol, size) = (:char(char), char_size) }
  from = @place
  @advance(size, from.line, from.column + 1)
  Token { from, to: @place.offset, style: @style, symbol }
}

// Passes over a space after the mark. Anything else on its line makes it open a block.
fn Reader.look_past_mark(edit self, mark: Mark) {
  proved require @mark == mark and @unread.size > 0 and @unread[0] is not '\r' | '\n'
  claim @wanted() == (old self).wanted() and @covered() == (old self).covered()
  claim every later: LaterBytes {
    if (old @unread).size >= lookahead or later.bytes.size == 0 {
      (old self).to_come(later.bytes) == @to_come(later.bytes)
    }
  }

  if spacing_at(@unread, @place) is some((:space, size)) {
    @advance(size, @place.line, @place.column + 1)
  } else {
    @gap = OpenGap { from: @gap?.from else mark.from, opens: mark.kind.opens }
    @mark = none
  }
}

// The mark's line has no words, so it's given out a character at a time. The gap before it comes
// first, and the spaces after it begin another.
fn Reader.read_mark(edit self, mark: Mark) -> Token? {
  proved require @mark == mark
  claim @wanted() == (old self).wanted()
  claim result is some(token)
    and token.from.offset == (old self).covered()
    and token.to == @covered()
  claim every later: LaterBytes {
    if not meaning.line_has_words(old @unread + later.bytes) {
      (old self).to_come(later.bytes) == plain_symbols(result) + @to_come(later.bytes)
    }
  }

  if @gap is not none { return @close_gap(@gap_kind()) }
  after = Place { ..mark.from, offset: mark.from.offset + 1, column: mark.from.column + 1 }
  if mark.kind == :two_bars {
    @mark = Mark { from: after, kind: :bar }
  } else {
    @gap = OpenGap { from: after }
    @mark = none
  }

  Token { from: mark.from, to: after.offset, style: @style, symbol: :char(mark.kind.char) }
}

// What the gap is, if a character follows it.
fn Reader.gap_kind(self) -> Gap {
  if @gap?.opens is some(style) { :opens(style) } else { :between_words }
}

fn Reader.close_gap(edit self, kind: Gap) -> Token? {
  gap = try @gap.take()
  to = (@mark?.from else @place).offset
  token = Token { from: gap.from, to, style: @style, symbol: :gap(kind) }
  if kind is :opens(style) { @style = style }
  token
}

type Spacing = space | line_end | mark(MarkKind) | byte_order_mark

// Adds the next character to the gap, or holds it back as a mark. Returns false if it's neither.
fn Reader.skip_spacing(edit self) -> Bool {
  require @unread.size > 0
  proved require @mark is none
  claim @covered() == (old self).covered()
  claim if not result { identical(self, old self) }
  claim every later: LaterBytes {
    if (old @unread).size >= lookahead or later.bytes.size == 0 {
      (old self).to_come(later.bytes) == @to_come(later.bytes)
        and (@mark is not none or result == (old self).is_at_spacing(later.bytes))
    }
  }

  (spacing, size) = spacing_at(@unread, @place) else return false
  var gap = @gap else OpenGap { from: @place }
  match spacing {
    :space => @advance(size, @place.line, @place.column + 1)
    :byte_order_mark => @advance(size, @place.line, @place.column)
    :mark(kind) => {
      from = @place
      @advance(size, from.line, from.column + size)
      @mark = Mark { from, kind }
      return true
    }
    :line_end => {
      // A heading ends with its line, and any other block with a blank one.
      is_blank_line = @place.line > gap.from.line
      if is_blank_line or @style == :heading or gap.opens is not none { gap.opens = :paragraph }
      @advance(size, @place.line + 1, 1)
    }
  }

  @gap = gap
  true
}

// Returns the spacing that `bytes` begin with, and its size.
fn spacing_at(bytes: [u8], place: Place) -> (Spacing, Size)? {
  (char, size) = try bytes.decode_char(0)
  match char {
    '\r' if bytes.get(1) == '\n' => (:line_end, 2)
    '\r' | '\n' => (:line_end, size)
    '#' | '|' if place.column == 1 => {
      kind: MarkKind = if char == '#' {
        :hash
      } else if bytes.get(1) == '|' {
        :two_bars
      } else {
        :bar
      }

      if begins_with_space(bytes[kind.size..]) { (:mark(kind), kind.size) } else { none }
    }
    '\u{feff}' if place.offset == 0 => (:byte_order_mark, size)
    else => if is_space(char) { (:space, size) } else { none }
  }
}

fn begins_with_space(bytes: [u8]) -> Bool {
  bytes.decode_char(0) is some((char, _)) and is_space(char)
}

pub fn is_space(char: Char) -> Bool { char == '\t' or unicode.category(char) == :space_separator }

fn Reader.advance(edit self, size: Size, line: Size, column: Size) {
  proved require @mark is none or column > 1

  @unread.remove_range(0, size)
  @place = Place { offset: @place.offset + size, line, column }
}
