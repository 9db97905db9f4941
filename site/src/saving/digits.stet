// Whole numbers as short text. Most of a lesson is the pen's small steps, and a number from -16 to
// 15 takes one character. A character holds five bits, lowest first, and a sixth says that more
// follow. The lowest bit of all is the sign.
part proofs/digits

const alphabet = "ABCDEFGHIJKLMNOPQRSTUVWXYZabcdefghijklmnopqrstuvwxyz0123456789-_"
const base = 32

// Eight characters are enough for a century of ticks, and JavaScript adds such numbers exactly.
const highest_place = base.pow(7)

pub data Damaged {}

pub fn write(edit text: Text, number: Int) {
  claim text.bytes == (old text).bytes + spelling(number)

  var rest = if number < 0 { -2 * number - 1 } else { 2 * number }
  while rest >= base {
    text.push(alphabet[base + rest % base])
    rest /= base
  }

  text.push(alphabet[rest])
}

pub type Reader { text: Str, position: Size = 0 }
  claim @position <= @text.size

pub fn Reader.new(text: Str) -> Reader { Reader { text } }

pub spec fn Reader.rest(self) -> [u8] { @text.bytes[@position..] }

pub fn Reader.is_done(self) -> Bool { @position >= @text.size }

pub fn Reader.next(edit self) -> Int {
  // A number that was written reads back, whatever follows it.
  claim every number: Int {
    if fits(number) and (old self).rest().starts_with(spelling(number)) {
      succeeds and result == number and (old self).rest() == spelling(number) + @rest()
    }
  }

  var total = 0, place = 1
  while place <= highest_place and not @is_done() {
    invariant @text == old @text and old @position <= @position and is_place(place)
    invariant every number: Int {
      if fits(number) and (old self).rest().starts_with(spelling(number)) {
        is_part_read(folded(number), total, place, @rest(), @position - old @position)
      }
    }

    prove every number: Int {
      if fits(number)
          and is_part_read(folded(number), total, place, @rest(), @position - old @position) {
        reads_on(folded(number), total, place, @rest(), @position - old @position)
      }
    } by {
      reads_a_digit(folded(number), total, place, @rest(), @position - old @position)
    }

    digit = alphabet.bytes.find(@text[@position]) else fail Damaged {}
    @position += 1
    total += digit % base * place
    if digit < base {
      return if total % 2 == 0 { total / 2 } else { -(total + 1) / 2 }
    }

    place *= base
  }

  fail Damaged {}
}

// The numbers that eight characters can hold.
pub spec fn fits(number: Int) -> Bool { -(1 << 39) <= number < (1 << 39) }

pub spec fn spelling(number: Int) -> [u8] {
  opaque

  claim result.size > 0

  digits_of(folded(number))
}

spec fn folded(number: Int) -> Int {
  if number < 0 { -2 * number - 1 } else { 2 * number }
}

spec fn digits_of(rest: Int) -> [u8] {
  require rest >= 0
  claim result.size > 0

  if rest < base {
    [alphabet[rest]]
  } else {
    [alphabet[base + rest % base]] + digits_of(rest / base)
  }
}
