// Reads dice notation, such as "200d7 + 50d13dl10 - 4d{-1,0,1} + 3".
import ./chosen { Choice }
import ./die { Die, Sides }
import ./pool { Pool, TooLarge }

pub table Expected | description: Str {
  term             | "dice or a number"
  sides            | "one or more sides, or faces in braces"
  face             | "a face's number"
  separator        | "a comma or a closing brace"
  operator         | "+ or -"
  smaller          | "a smaller number"
  high_or_low      | "h or l"
}

// `offset` counts bytes from the start of the text.
pub data BadNotation { offset: Size, expected: Expected }

BadNotation is Shown {
  fn text(self) -> Text { "expected {@expected.description} at byte {@offset}" }
}

const spaces = ascii_set(" \t\r\n")
const digits = ascii_set("0123456789")

pub fn parse(text: Str) -> Pool fails BadNotation | TooLarge {
  var reader = Reader { bytes: text.bytes, offset: 0 }, pool = Pool()
  var sign = reader.sign() else 1
  loop {
    (count, die, ending) = reader.term(sign)
    if ending is some(choice) { pool.add_chosen(count, die, choice) } else { pool.add(count, die) }
    if reader.next_offset() == text.size { return pool }
    sign = reader.sign() else fail reader.problem(:operator)
  }
}

type Reader { bytes: [u8], offset: Size } where offset <= bytes.size

fn Reader.term(edit self, sign: Int) -> (Size, Die, Choice?) {
  start = @next_offset()
  number = @number()
  if not @accept('d') {
    bonus = number else fail @problem(:term)
    return (1, Die.custom([sign * bonus]), none)
  }

  count = Size.of(number else 1) else fail BadNotation { offset: start, expected: :smaller }
  (count, @die(sign), @choice(sign))
}

// Returns none if the term has no ending.
fn Reader.choice(edit self, sign: Int) -> Choice? {
  keeps = @accept('k')
  if not keeps and not @accept('d') { return none }

  says_highest = @accept('h')
  if not says_highest and not @accept('l') { fail @problem(:high_or_low) }

  // A minus sign negates the faces, which makes the highest dice the lowest.
  is_highest = says_highest == (sign > 0)
  amount = @number() else 1
  match (keeps, is_highest) {
    (true, true) => :keep_highest(amount)
    (true, false) => :keep_lowest(amount)
    (false, true) => :drop_highest(amount)
    (false, false) => :drop_lowest(amount)
  }
}

fn Reader.die(edit self, sign: Int) -> Die {
  if @accept('{') { return Die.custom(@faces().map(face => sign * face)) }

  no_sides = @problem(:sides)
  number = @number() else fail no_sides
  sides = Sides.of(number) else fail no_sides
  if sign > 0 { Die.numbered(sides) } else { Die.from_range(-sides, -1) }
}

// Reads up to and including the closing brace.
fn Reader.faces(edit self) -> List<Int> {
  var faces = List<Int>()
  loop {
    sign = @sign() else 1
    number = @number() else fail @problem(:face)
    faces.push(sign * number)
    if @accept('}') { return faces }
    if not @accept(',') { fail @problem(:separator) }
  }
}

fn Reader.sign(edit self) -> Int? {
  if @accept('+') { 1 } else if @accept('-') { -1 } else { none }
}

// Returns none if there are no digits next.
fn Reader.number(edit self) -> Int? {
  start = @next_offset()
  end = @bytes.skip(start, digits)
  if end == start { return none }

  number = @bytes[start..end].parse_digits(10) else fail @problem(:smaller)
  @offset = end
  number
}

// Moves past `symbol` or its capital if that's next, and says whether it was.
fn Reader.accept(edit self, symbol: u8) -> Bool {
  start = @next_offset()
  if @bytes.get(start).map(byte => byte.lower_ascii()) != symbol { return false }
  @offset = start + 1
  true
}

// Returns where the next symbol or number starts, after any spaces.
fn Reader.next_offset(self) -> Size { @bytes.skip(@offset, spaces) }

fn Reader.problem(self, expected: Expected) -> BadNotation {
  BadNotation { offset: @next_offset(), expected }
}
