// Returns how a number is written once it has been read, or none if it's refused.
fn respelled(text: Str) -> Text? {
  number = Number.of(text) else return none
  copy (try Amount.read(number)).written().text()
}

test respelled {
  "100"                        => "100"
  "1.5e3"                      => "1500"
  "-0.250"                     => "-0.25"
  "12E-8"                      => "0.00000012"
  "-0.0"                       => "0"
  "0e99999999999999999999999"  => "0"
  "1e+00000000000000000000002" => "100"
  "-999999999999999"           => "-999999999999999"
  "1000e-43"                   => "0.0000000000000000000000000000000000000001"
  "1e15"                       => none
  "-1000000000000000"          => none
  "1e-41"                      => none
  "1.1e-40"                    => none
  "1e999999999"                => none
  "1e-9223372036854775808"     => none
  "1e99999999999999999999999"  => none
}

test "the largest amount has 15 digits before the point and 40 after it" {
  largest = "9".repeat(15) + "." + "9".repeat(40)
  expect respelled(largest) == largest
  expect respelled(each("9" + largest, largest + "9")) is none
}

test "a number as long as a request is judged by its value" {
  zeros = "0".repeat(60_000)
  expect respelled(each("1.{zeros}", "1{zeros}e-60000", "0.{zeros}1e60001", "1e{zeros}")) == "1"
  expect respelled(each("1{zeros}", "1.{zeros}1", "1e1{zeros}", "7".repeat(60_000))) is none
}

type Digits = Int where 1 <= it <= 999_999_999_999_999_999
type Exponent = Int where -60 <= it <= 20
type Zeros = Int where 0 <= it <= 30

test "a number in range keeps its value and is written plainly, and any other is refused" (
  is_negative: Bool,
  digits: Digits,
  exponent: Exponent,
  zeros: Zeros,
) {
  sign = if is_negative { "-" } else { "" }
  text = "{sign}{digits}{"0".repeat(zeros)}e{exponent - zeros}"
  size = "{digits}".size
  trailing_zeros = size - "{digits}".trim_chars("0").size
  if size + exponent > 15 or exponent + trailing_zeros < -40 {
    expect respelled(text) is none
    return
  }

  written = respelled(text) else panic("{text} is in range")
  expect json.normalize(written) == json.normalize(text) and not written.contains("e")
  expect not (written.contains(".") and written.ends_with("0"))
}
