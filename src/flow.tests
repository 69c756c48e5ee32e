type Digit = Int where 0 <= it <= 9

test "a whole number of hundredths is read exactly" {
  expect read("12.5") == 1250 and read(" 0 ") == 0 and read(".07") == 7
  expect read("10000000") == max_flow
  expect read(each("0.29", "+.29", "000.29000", "2.9E-1", "0.0029e+2")) == 29
  expect read(each("-0", "-0.000", "0.", "0e999")) == 0
}

test "any other is rounded down" {
  expect read(each("1.333", "1.335", "1.339", "1.33" + "9".repeat(1000), "1339e-3")) == 133
  expect read(each("0.004", "0.005", "0.009", "5.55E-17", "1e-99999999999999999999")) == 0
  expect read(each("10000000.001", "10000000.009")) == max_flow
}

test "what's below zero, too large or not a number is refused" {
  expect read(each("-1", "-0.001", "-0.{"0".repeat(1000)}1", "-1e-999")) is none
  expect read(each("10000000.01", "10000000.011", "1e99", "1e99999999999999999999")) is none
  expect read("9".repeat(each(8..40)) + ".333") is none
  expect read(each("", ".", "1,5", "lots", "1.333x", "1.33.3", "1.333 3", "1.333e")) is none
}

test "a flow reads back as it's shown" (amount: Flow) { expect read(text(amount)) == amount }

test "more decimals never change a flow, wherever an exponent puts the point" (
  amount: Flow,
  more: [Digit],
) {
  digits = "{amount}" + more.map(digit => "{digit}").join("")
  expect read(text(amount) + digits.last_bytes(more.size)) == amount
  for point in 0..=digits.size {
    written = "{digits[..point]}.{digits[point..]}e{digits.size - point - more.size - 2}"
    expect read(written) == amount
    is_zero = amount == 0 and more.all(digit => digit == 0)
    expect read("-" + written) == if is_zero { 0 } else { none }
  }
}

test "a figure that needs no rounding means what it does as an exact Decimal" {
  for sign in ["", "+", "-"] {
    for whole in ["", "0", "007", "120", "10000000", "0".repeat(30) + "1", "1" + "0".repeat(30)] {
      for fraction in ["", ".", ".0", ".5", ".07", ".125", ".25" + "0".repeat(30)] {
        for exponent in ["", "e0", "E+1", "e002", "e7", "e-1", "e-3", "e-30", "e999", "e-999"] {
          written = "{sign}{whole}{fraction}{exponent}"
          if Cfs.read(written) is some(exact) { expect read(written) == Flow.of(exact.units) }
        }
      }
    }
  }
}

test "no text makes reading a flow panic" (written: Text) { _ = read(written) }
