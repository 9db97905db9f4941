// The steps by which digits.stet's claims are proved.
part of digits

spec fn is_place(place: Int) -> Bool {
  any i in 0..=8 { place == 1 << (5 * i) }
}

// `count` characters of a number have been read, and the others come next.
spec fn is_part_read(whole: Int, total: Int, place: Int, rest: [u8], count: Int) -> Bool {
  opaque

  whole >= 0
    and 0 < place <= highest_place
    and total == whole % place
    and rest.starts_with(digits_of(whole / place))
    and count + digits_of(whole / place).size == digits_of(whole).size
}

spec fn reads_on(whole: Int, total: Int, place: Int, rest: [u8], count: Int) -> Bool {
  letter = rest.first() else return false
  digit = alphabet.bytes.find(letter) else return false
  more = total + digit % base * place
  if digit < base {
    more == whole and count + 1 == digits_of(whole).size
  } else {
    is_part_read(whole, more, place * base, rest[1..], count + 1)
  }
}

proof fn reads_a_digit(whole: Int, total: Int, place: Int, rest: [u8], count: Int) {
  require whole < (1 << 40) and is_place(place) and is_part_read(whole, total, place, rest, count)
  claim reads_on(whole, total, place, rest, count)

  spec left = whole / place
  finds_its_letter(if left < base { left } else { base + left % base })
  splits_off_a_digit(whole, place)
}

proof fn splits_off_a_digit(whole: Int, place: Int) {
  require 0 <= whole < (1 << 40) and is_place(place) and place <= highest_place
  claim whole / place / base == whole / (place * base)
  claim whole % place + whole / place % base * place == whole % (place * base)
  claim if whole / place >= base {
    place * base <= highest_place
  } else {
    whole % (place * base) == whole
  }
}

proof fn finds_its_letter(digit: Int) {
  require 0 <= digit < 2 * base
  claim alphabet.bytes.find(alphabet[digit]) == digit
}
