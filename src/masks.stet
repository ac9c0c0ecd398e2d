// Identifier formats. In a mask, # stands for a digit, @ for a capital letter and * for either, and
// any other character stands for itself. So AB-123 fits @@-###.

pub type Mask = Text where 1 <= it.size <= 64, "must have 1 to 64 bytes"

// The format of a country's local numbers. They're counted up, so only their digits can vary.
pub type NumberMask = Text
  where it.size <= 64 and it.has('#') and not it.has('@') and not it.has('*'),
    "must have at most 64 bytes, with a # and no @ or *"

fn fits_symbol(symbol: u8, byte: u8) -> Bool {
  match symbol {
    '#' => byte is '0'..='9'
    '@' => byte is 'A'..='Z'
    '*' => byte is '0'..='9' | 'A'..='Z'
    else => byte == symbol
  }
}

// It lists the characters, so that a slip in `fits_symbol` can't change the claim too.
spec fn stands_for(symbol: u8, byte: u8) -> Bool {
  is_digit = "0123456789".bytes.has(byte)
  is_capital = "ABCDEFGHIJKLMNOPQRSTUVWXYZ".bytes.has(byte)
  match symbol {
    '#' => is_digit
    '@' => is_capital
    '*' => is_digit or is_capital
    else => byte == symbol
  }
}

pub fn fits(mask: Str, text: Str) -> Bool {
  claim result
    == (mask.size == text.size and every at in 0..mask.size { stands_for(mask[at], text[at]) })

  if mask.size != text.size { return false }
  for at in 0..mask.size {
    if not fits_symbol(mask[at], text[at]) { return false }
  }

  true
}

// Masks that differ only in the lengths of their runs of # are one series. It's named by the
// shortest of them, so DE-##/### is in DE-#/#.
pub fn series_of(mask: NumberMask) -> Text {
  var series = ""
  for symbol in mask.chars {
    if symbol != '#' or not series.ends_with("#") { series.push_char(symbol) }
  }

  series
}

// Writes a serial number into the mask's digits. Returns none if it has too few.
pub fn fill(mask: NumberMask, serial: Int) -> Text? {
  require serial >= 0

  width = mask.count("#")
  digits = serial.zero_pad(width).char_list()
  if digits.size > width { return none }

  var number = "", used = 0
  for symbol in mask.chars {
    if symbol == '#' {
      number.push_char(digits[used])
      used += 1
    } else {
      number.push_char(symbol)
    }
  }

  number
}
