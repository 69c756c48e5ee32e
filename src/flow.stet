// Rates of flow, and how people write them.
import decimal
import unicode

// Ten million cfs is more than any river carries.
pub const max_flow = 1_000_000_000

// A rate of flow, in hundredths of a cubic foot per second (cfs).
pub type Flow = Int where 0 <= it <= max_flow

type Cfs = Decimal(2)

// What `read` accepts, for error messages.
pub const format = "a number of cfs from 0 to 10000000"

pub fn format_up_to(most: Flow) -> Text { "a number of cfs from 0 to {text(most)}" }

// Reads a number of cfs with any number of decimals, such as "1.333". It's rounded down, since
// rounding up would hand out water that the river, a canal or a right doesn't have.
pub fn read(text: Str) -> Flow? {
  written = try decimal.split(unicode.trim(text))
  (digits, scale) = written.significant()
  if written.is_negative and not digits.is_empty() { return none }

  extra_places = max(-scale - Cfs.places, 0)
  if extra_places >= digits.size { return 0 }
  kept = try digits.first_bytes(digits.size - extra_places).parse_digits(10)
  Flow.of(try decimal.from_digits(kept, scale + extra_places, Cfs.places))
}

// Takes any Int, since a total may be more than one Flow.
pub fn text(hundredths: Int) -> Text { Cfs.units(hundredths).text() }
