// Writes numbers, each of which is proved to read back as exactly the number that was given.
must not panic

pub type Amount = Int where it >= 0

pub fn with_unit(number: Str, unit: Str) -> Text {
  claim never panics
  claim terminates
  claim if not number.bytes.has(' ') { amount_in(result, unit) == read_number(number) }

  "{number} {unit}"
}

pub fn whole(count: Int) -> Text {
  claim never panics
  claim terminates
  claim read_number(result) == 1000 * count

  proof decimal_without_commas(count)
  count.with_commas()
}

// Writes a count of tenths as a decimal, always with one place.
pub fn tenths(count: Amount) -> Text {
  claim never panics
  claim terminates
  claim read_number(result) == 100 * count and not result.bytes.has(' ')

  proof decimal_without_commas(count / 10)
  "{(count / 10).with_commas()}.{(count % 10).zero_pad(1)}"
}

// Writes a count of thousandths as a decimal, with no zeros at the end of its fraction.
pub fn thousandths(count: Amount) -> Text {
  claim never panics
  claim terminates
  claim read_number(result) == count and not result.bytes.has(' ')

  (units, rest) = (count / 1000, count % 1000)
  if rest == 0 { return whole(units) }
  (digits, places) = if rest % 100 == 0 {
    (rest / 100, 1)
  } else if rest % 10 == 0 {
    (rest / 10, 2)
  } else {
    (rest, 3)
  }

  fraction = digits.zero_pad(places)
  proof decimal_without_commas(units)
  prove fraction.size == places
  "{units.with_commas()}.{fraction}"
}

// What a reader takes a text such as "2.3 m" to mean, in thousandths of `unit`. It's none if the
// text has some other unit.
pub spec fn amount_in(text: [u8], unit: [u8]) -> Int? {
  (number, rest) = text.cut(' ')
  if rest == some(unit) { read_number(number) } else { none }
}

// Reads a number such as "1,234.5", in thousandths.
pub spec fn read_number(text: [u8]) -> Int? {
  (before_point, after_point) = text.cut('.')
  units = try parsed_int(before_point.filter(c => c != ','))
  fraction = after_point else return 1000 * units
  last_digit = match fraction.size {
    1 => 100
    2 => 10
    3 => 1
    else => return none
  }

  1000 * units + last_digit * (try parsed_int(fraction))
}
