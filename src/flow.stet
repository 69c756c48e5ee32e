// Rates of flow, and how people write them.

// Ten million cfs is more than any river carries.
pub const max_flow = 1_000_000_000

// A rate of flow, in hundredths of a cubic foot per second (cfs).
pub type Flow = Int where 0 <= it <= max_flow

type Cfs = Decimal(2)

// What `read` accepts, for error messages.
pub const format = "a number of cfs from 0 to 10000000, with at most two decimals"

pub fn format_up_to(most: Flow) -> Text {
  "a number of cfs from 0 to {text(most)}, with at most two decimals"
}

// Reads a number of cfs, such as "12.5". It's never rounded.
pub fn read(text: Str) -> Flow? { Flow.of((try Cfs.read(text.trim())).units) }

// Takes any Int, since a total may be more than one Flow.
pub fn text(hundredths: Int) -> Text { Cfs.units(hundredths).text() }

test "a flow is read exactly, or not at all" {
  expect read("12.5") == 1250 and read(" 0 ") == 0 and read(".07") == 7
  expect read("10000000") == max_flow
  expect read(each("", "-1", "0.005", "10000000.01", "1,5", "1e99", "lots")) is none
}

test "a flow reads back as it's shown" (amount: Flow) { expect read(text(amount)) == amount }
