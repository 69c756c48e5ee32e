// Rates of flow, and how people write them.
import decimal
import unicode

// Ten million cfs is more than any river carries.
pub const max_flow = 1_000_000_000

// A rate of flow, in hundredths of a cubic foot per second (cfs).
pub type Flow = Int where 0 <= it <= max_flow

type Cfs = Decimal(2)

// The flows that may be written in some place: any, or those up to a right's entitlement or a
// canal's capacity.
pub type Range = any_flow | up_to(Flow)

pub fn Range.most(self) -> Flow {
  if self is :up_to(most) { most } else { max_flow }
}

// The figure is rounded before it's compared with the most.
pub fn Range.read(self, written: Str) -> Flow? {
  amount = try read(written)
  if amount <= @most() { amount } else { none }
}

// Says what `read` accepts, for error messages.
pub fn Range.description(self) -> Text {
  most: Text = if self is :up_to(amount) { text(amount) } else { "10000000" }
  "a number of cfs from 0 to {most}"
}

// Reads a number of cfs with any number of decimals, such as "1.333". It's rounded down, since
// rounding up would hand out water that the river, a canal or a right doesn't have.
pub fn read(text: Str) -> Flow? {
  written = try decimal.split(unicode.trim(text))
  (digits, scale) = written.significant()
  if written.is_negative and not digits.is_empty() { return none }
  round_down(digits, scale)
}

// Rounds a figure of `digits` times 10^`scale` cfs. Returns none if it's still too large.
fn round_down(digits: [u8], scale: Int) -> Flow? {
  require digits.all(digit => digit.is_digit())

  // The figure is `exact / divisor` hundredths. It never gains, and loses less than a hundredth.
  spec exact = value_of_digits(digits, 10) * pow10(scale + 2)
  spec divisor = pow10(-(scale + 2))
  claim if result is some(rounded) { rounded * divisor <= exact < (rounded + 1) * divisor }
  claim (result is none) == (exact >= (max_flow + 1) * divisor)

  extra_places = max(-scale - Cfs.places, 0)
  proof dropping_digits_rounds_down(digits, extra_places)
  if extra_places >= digits.size { return 0 }
  kept = try digits[..digits.size - extra_places].parse_digits(10)
  if kept == 0 { return 0 }  // even if the power below wouldn't fit in an Int
  Flow.of(try kept.checked_mul(try Int(10).checked_pow(max(scale + Cfs.places, 0))))
}

proof fn dropping_digits_rounds_down(digits: [u8], dropped: Int) {
  require dropped >= 0, digits.all(digit => digit.is_digit())
  decreases dropped

  spec kept = value_of_digits(digits[..max(digits.size - dropped, 0)], 10)
  claim kept * pow10(dropped) <= value_of_digits(digits, 10) < (kept + 1) * pow10(dropped)

  if dropped > 0 and digits.size > 0 {
    dropping_digits_rounds_down(digits[..digits.size - 1], dropped - 1)
  }
}

// Takes any Int, since a total may be more than one Flow.
pub fn text(hundredths: Int) -> Text { Cfs.units(hundredths).text() }
