fn adjusted(value: Str, adjustment: Str) -> Adjusted {
  json.decode_strict<Adjustment>(adjustment).apply(RawJson.read_json(value))
}

// Returns the result as it's written, or why there's none.
fn result_of(value: Str, adjustment: Str) -> Text {
  result = adjusted(value, adjustment) catch Misfit(misfit) { return misfit.name }
  result.value.text()
}

test result_of {
  "0.1", `{"plus":0.2}`                                   => "0.3"
  "1.005", `{"places":2}`                                 => "1.01"
  "-5", `{"times":0.5,"places":0}`                        => "-3"
  "-0.4", `{"places":0}`                                  => "0"
  "1.5e3", `{"plus":1,"times":2}`                         => "3001"
  "7.300000190734863", `{"times":1.1}`                    => "8.03"
  "3", `{"plus":-10,"places":0,"min":0.250}`              => "0.25"
  "999999999999999", `{"times":1000,"max":99}`            => "99"
  "123456789012345.6", `{"times":1.000000001,"places":9}` => "123456789135802.389012346"
  "0.1234565", `{"max":1}`                                => "0.123457"
  "1.005", `{"places":2.0}`                               => "1.01"
  "7", `{"min":2,"max":2.0}`                              => "2"
  "-1e-40", `{"times":1e-40,"plus":0.5,"places":0}`       => "0"
  "1e-40", `{"times":1e-40,"plus":0.5,"places":0}`        => "1"
}

test "only a JSON number can be adjusted, whatever else is wrong" {
  value = each("", `"7"`, "null", "true", "[7]", `{"hp":7}`)
  expect result_of(value, each(`{"plus":1}`, `{"plus":1e15}`, `{"min":2,"max":1}`))
    == "not_a_number"
}

test "a value or a member that's out of range is refused, even if it wouldn't affect the result" {
  number = each("1e15", "-1e15", "1e-41", "1e999999999")
  expect result_of(number, `{"times":0,"max":1}`) == "out_of_range"
  for member in ["times", "plus", "min", "max"] {
    expect result_of("0", json.object().raw(member, number).finish()) == "out_of_range"
  }
}

test "a result is out of range from 10^15, once it has been rounded and capped" {
  expect result_of("10", each(`{"times":1e14}`, `{"times":-1e14,"max":0}`)) == "out_of_range"
  expect result_of("999999999999999.5", `{"places":0}`) == "out_of_range"
  expect result_of("999999999999999.4", `{"places":0}`) == "999999999999999"
  expect result_of("10", `{"times":-1e14,"min":0}`) == "0"
}

fn discards(value: Str, adjustment: Str) -> Bool { adjusted(value, adjustment).discards }

test discards {
  "10", `{"times":0,"plus":7}`      => true
  "10", `{"times":-0.0e99}`         => true
  "10", `{"times":1e-40}`           => false
  "10", `{"plus":-10}`              => false
  "60", `{"times":0.5,"max":30}`    => false
  "61", `{"times":0.5,"max":30}`    => true
  "30.4", `{"places":0,"max":30}`   => false
  "29.6", `{"places":0,"min":30}`   => false
  "30.4", `{"places":0,"min":30.2}` => true
}

test "an adjustment has one or more known members, which are numbers" {
  adjustment = each(
    `{}`,
    `5`,
    `null`,
    `{"minus":1}`,
    `{"plus":"1"}`,
    `{"plus":1,"times":null}`,
    `{"min":[1]}`,
    `{"places":10}`,
    `{"places":-1}`,
    `{"places":1.5}`,
    `{"places":"2"}`,
    `{"places":1e999999999}`,
  )

  expect json.decode_strict<Adjustment>(adjustment) fails json.Error(_)
}

// Thousandths are small enough to work out in an Int, and often land on a half or a bound.
type Milli = Int where -3000 <= it <= 3000

fn Milli.number(self) -> Number { Number.of("{self}e-3") else panic("that's a number") }

test "an adjustment agrees with the same sum in whole numbers" (
  value: Milli,
  times: Milli?,
  plus: Milli,
  places: Places?,
  min: Milli?,
  max: Milli?,
) {
  adjustment = Adjustment {
    times: times?.number(),
    plus: plus.number(),
    places: places.map(count => Number.from_int(count)),
    min: min?.number(),
    max: max?.number(),
  }

  from = json.encode_raw(value.number())
  low = (min else -99_000) * 1_000_000
  high = (max else 99_000) * 1_000_000
  if low > high {
    expect adjustment.apply(from) fails :out_of_range
    return
  }

  billionths = value * (times else 1000) * 1000 + plus * 1_000_000
  step = Int(10).pow(9 - (places else 6))
  rounded = billionths.sign() * ((billionths.abs() + step / 2) / step * step)
  wanted = rounded.clamp(low, high)

  result = adjustment.apply(from)
  expect json.normalize(result.value.text()) == json.normalize("{wanted}e-9")
  expect result.discards == (times == 0 or wanted != rounded)
}
