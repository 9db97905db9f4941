// Whole numbers as short text. Most of a lesson is the pen's small steps, and a number from -16 to
// 15 takes one character. A character holds five bits, lowest first, and a sixth says that more
// follow. The lowest bit of all is the sign.
const alphabet = "ABCDEFGHIJKLMNOPQRSTUVWXYZabcdefghijklmnopqrstuvwxyz0123456789-_"
const base = 32

// Eight characters are enough for a century of ticks, and JavaScript adds such numbers exactly.
const highest_place = base.pow(7)

pub data Damaged {}

pub fn write(edit text: Text, number: Int) {
  var rest = if number < 0 { -2 * number - 1 } else { 2 * number }
  while rest >= base {
    text.push(alphabet[base + rest % base])
    rest /= base
  }

  text.push(alphabet[rest])
}

pub type Reader { text: Str, position: Size = 0 }

pub fn Reader.new(text: Str) -> Reader { Reader { text } }

pub fn Reader.is_done(self) -> Bool { @position >= @text.size }

pub fn Reader.next(edit self) -> Int {
  var total = 0, place = 1
  while place <= highest_place and not @is_done() {
    digit = alphabet.bytes.find(@text[@position]) else fail Damaged {}
    @position += 1
    total += digit % base * place
    if digit < base {
      return if total % 2 == 0 { total / 2 } else { -(total + 1) / 2 }
    }

    place *= base
  }

  fail Damaged {}
}
