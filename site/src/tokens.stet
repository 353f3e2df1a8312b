// Cuts text into names and numbers, much as CSS does.

// A call is a name with an opening bracket straight after it, and a label is one with a colon. A
// bare number's unit is empty.
pub type Token = name(Text) | call(Text) | label(Text) | number(amount: F64, unit: Text) | mark(u8)

const digits = ascii_set("0123456789")

// The tokens are in lower case, and leave out spaces and comments.
pub fn of(text: Str) -> List<Token> {
  // Text that's copied from a web page often has no-break spaces.
  plain = text.lower_ascii().replace("\u{a0}", " ")
  bytes = plain.bytes
  var tokens = List<Token>(), at = 0
  while at < bytes.size {
    rest = bytes[at..]
    if rest[0].is_space() {
      at += 1
    } else if rest.starts_with("/*") {
      at += 4 + (rest[2..].find_bytes("*/") else break)
    } else if rest.starts_with("//") and not bytes[..at].ends_with(":") {
      // This is a comment in Sass and in scripts. After a colon, it's part of an address.
      at += rest.find('\n') else break
    } else {
      (token, size) = first_token(rest)
      tokens.push(token)
      at += size
    }
  }

  tokens
}

fn first_token(bytes: [u8]) -> (Token, Int) {
  figures = number_size(bytes)
  if figures > 0 {
    end = figures + (if bytes.get(figures) == '%' { 1 } else { name_size(bytes[figures..]) })
    too_large = if bytes[0] == '-' { -F64.infinity() } else { F64.infinity() }
    amount = bytes[..figures].utf8_lossy().to_float() else too_large
    return (:number(amount, bytes[figures..end].utf8_lossy()), end)
  }

  size = name_size(bytes)
  if size == 0 { return (:mark(bytes[0]), 1) }
  name = bytes[..size].utf8_lossy()
  if bytes.get(size) == '(' { return (:call(name), size + 1) }
  if label_ending(bytes[size..]) is some(ending) { return (:label(name), size + ending) }
  (:name(name), size)
}

// A name is a setting's when a colon follows it directly, or when `=` comes next. Either may come
// after its closing quote.
pub fn begins_with_setting_name(tokens: [Token]) -> Bool {
  match tokens {
    [:label(_), ..] => true
    [:name(_), :mark('='), ..] | [:name(_), :mark('"' | '\''), :mark('='), ..] => true
    else => false
  }
}

// Only the bytes show that a colon follows directly. This returns how many of them that takes.
fn label_ending(after_name: [u8]) -> Int? {
  match after_name {
    [':', ..] => 1
    ['"' | '\'', ':', ..] => 2
    else => none
  }
}

// Returns zero if there's no number here.
fn number_size(bytes: [u8]) -> Int {
  start = after_sign(bytes, 0)
  var end = bytes.skip(start, digits)
  if bytes.get(end) == '.' and has_digit(bytes, end + 1) { end = bytes.skip(end + 1, digits) }
  if end == start { return 0 }
  exponent = after_sign(bytes, end + 1)
  if bytes.get(end) == 'e' and has_digit(bytes, exponent) { end = bytes.skip(exponent, digits) }
  end
}

fn after_sign(bytes: [u8], at: Int) -> Int {
  if bytes.get(at) is some('+' | '-') { at + 1 } else { at }
}

fn has_digit(bytes: [u8], at: Int) -> Bool { bytes.get(at) is some('0'..='9') }

// The sign of a class or a variable is part of its name, so `.ease` and `$ease` aren't `ease`.
fn name_size(bytes: [u8]) -> Int {
  for at, byte in bytes {
    match byte {
      'a'..='z' | '0'..='9' | '-' | '_' | '$' | '@' | '#' | 0x80..=0xff => {}
      '.' if bytes.get(at + 1) is some('a'..='z') => {}
      else => return at
    }
  }

  bytes.size
}

// Returns none if this isn't a time.
pub fn Token.milliseconds(self) -> F64? {
  match self {
    :number(amount, "ms") => amount
    // This keeps exactly half a millisecond from coming out a hair short.
    :number(amount, "s") => (amount * 1000.0).round_to(6)
    else => none
  }
}

// Reads text that's only a time, as milliseconds. There may be a space before its unit.
pub fn lone_time(text: Str) -> F64? {
  match of(text) {
    [token] => token.milliseconds()
    [:number(amount, ""), :name(unit)] => Token.number(amount, unit).milliseconds()
    else => none
  }
}
