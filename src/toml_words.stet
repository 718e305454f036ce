// Tells whether a bare word is one of TOML's numbers, booleans, dates or times.
import time

// The first version of TOML that has something.
pub type Standard = v1_0 | v1_1 | invalid

pub fn standard_of(word: [u8]) -> Standard {
  if word == "true".bytes or word == "false".bytes or is_number(word) { return :v1_0 }
  if not is_date(word.first_items(10)) { return standard_of_time(word) }
  if word.size == 10 { return :v1_0 }

  if word[10] is 'T' | 't' | ' ' { standard_of_time(without_offset(word[11..])) } else { :invalid }
}

fn is_number(word: [u8]) -> Bool {
  for (prefix, radix) in [("0x", 16), ("0o", 8), ("0b", 2)] {
    if word.strip_prefix(prefix) is some(digits) { return are_digits(digits, radix) }
  }

  number = unsigned(word)
  if number == "inf".bytes or number == "nan".bytes { return true }

  lower = number.lower_ascii()
  (mantissa, exponent) = lower.cut('e')
  (whole, fraction) = mantissa.cut('.')
  are_digits(whole)
    and (whole.size == 1 or whole[0] != '0')
    and (fraction is not some(places) or are_digits(places))
    and (exponent is not some(power) or are_digits(unsigned(power)))
}

fn unsigned(number: [u8]) -> [u8] {
  number.strip_prefix("+") else number.strip_prefix("-") else number
}

// An underscore can stand between two of them.
fn are_digits(digits: [u8], radix: Int = 10) -> Bool {
  digits.split('_')
    .all(run => not run.is_empty() and run.all(byte => byte.to_digit(radix) is not none))
}

// Reads fields of two digits each, such as 07:32.
fn fields(text: [u8], separator: u8) -> List<Int>? {
  var numbers = List<Int>()
  for field in text.split(separator) {
    if field.size != 2 { return none }
    numbers.push(try field.parse_digits(10))
  }

  numbers
}

fn is_date(text: [u8]) -> Bool {
  (digits, some(rest)) = text.cut('-') else return false
  year = digits.parse_digits(10) else return false
  some([month, day]) = fields(rest, '-') else return false
  digits.size == 4 and time.Date.of(year, month, day) is not none
}

fn without_offset(text: [u8]) -> [u8] {
  if text.last() is 'Z' | 'z' { return text[..text.size - 1] }

  offset = text.last_items(6)
  is_offset = offset.first() is '+' | '-' and fields(offset[1..], ':') is some([0..=23, 0..=59])
  if is_offset { text[..text.size - 6] } else { text }
}

fn standard_of_time(text: [u8]) -> Standard {
  (clock, fraction) = text.cut('.')
  if fraction is some(places) and (places.has('_') or not are_digits(places)) { return :invalid }

  match fields(clock, ':') else [] {
    [0..=23, 0..=59, 0..=60] => :v1_0
    [0..=23, 0..=59] if fraction is none => :v1_1
    else => :invalid
  }
}

expect standard_of(each("0", "-1_0", "0xA_f", "1.5E-03", "+nan", "1979-05-27 07:32:00.5-07:00"))
  == :v1_0

expect standard_of(each("07:32", "1979-05-27T07:32Z")) == :v1_1

expect standard_of(
  each("", "True", "01", "1_", "1.", "-0x1", "2023-02-29", "24:00:00", "07:32:00Z")
) == :invalid
