// What an editor does to a number, and whether that builds on the number or discards it.
import json { Json, Number, RawJson }
import ./amount { Amount, Places, rounded_sum, shortest_spelling, ten_to }

const default_places = 6

// The members apply in this order. They're kept as they were written, for the trail.
pub data Adjustment {
  times: Number? = none,
  plus: Number? = none,
  places: WrittenPlaces? = none,
  min: Number? = none,
  max: Number? = none,
} where (times else plus else places else min else max) is not none, "can't be empty"

pub Adjustment is Json { null_is_none = false }

pub type WrittenPlaces = Number where read_places(it) is not none, "must be a whole number, 0 to 9"

fn read_places(number: Number) -> Places? { Places.of(try shortest_spelling(number).to_int()) }

pub type Misfit = not_a_number | out_of_range
pub data Adjusted { value: RawJson, discards: Bool }

// `value` is none for a field that's absent.
pub fn Adjustment.apply(self, value: RawJson?) -> Adjusted fails Misfit {
  claim (fails :not_a_number) == (number_in(value) is none)
  claim if number_in(value) is some(number)
      and Amount.read(number) is some(from)
      and @formula() returns formula
      and formula.apply(from) returns (to, discards) {
    succeeds and result == Adjusted { value: to.written(), discards }
  } else {
    fails
  }

  number = number_in(value) else fail Misfit.not_a_number
  (result, discards) = @formula().apply(amount_of(number))
  Adjusted { value: result.written(), discards }
}

// For claims, which need a value for every input.
pub fn Adjustment.result_on(self, value: RawJson?) -> Adjusted? {
  @apply(value) catch _ { none }
}

fn number_in(value: RawJson?) -> Number? { Number.of((try value).text()) }

// An adjustment whose members have been read, and filled in with their defaults.
data Formula { times: Amount, plus: Amount, places: Places, min: Amount?, max: Amount? }

fn Adjustment.formula(self) -> Formula fails Misfit {
  claim succeeds
    == [@times, @plus, @min, @max].all(member => member is none or read(member) is not none)
  claim if succeeds {
    result.times.units.value() == (read(@times)?.units.value() else ten_to(40))
      and result.plus.units.value() == (read(@plus)?.units.value() else 0)
      and some(result.places)
        == (if @places is some(written) { read_places(written) } else { some(6) })
      and result.min == read(@min)
      and result.max == read(@max)
  }

  Formula {
    times: @times.map(amount_of) else Amount.whole(1),
    plus: @plus.map(amount_of) else Amount.whole(0),
    places: if @places is some(written) {
      read_places(written) else panic("its type says that it can be read")
    } else {
      default_places
    },
    min: @min.map(amount_of),
    max: @max.map(amount_of),
  }
}

spec fn read(member: Number?) -> Amount? { Amount.read(try member) }

fn amount_of(number: Number) -> Amount fails Misfit {
  Amount.read(number) else fail Misfit.out_of_range
}

// Returns the new value, and whether the old one was discarded.
fn Formula.apply(self, value: Amount) -> (Amount, Bool) fails Misfit {
  spec sum = rounded_sum(value, @times, @plus, @places)
  spec low = @min?.units.value() else min(sum, @max?.units.value() else sum)
  spec high = @max?.units.value() else max(sum, low)
  spec capped = min(max(sum, low), high)
  claim succeeds == (low <= high and (capped != sum or -ten_to(55) < sum < ten_to(55)))
  claim if succeeds { result.0.units.value() == capped }
  claim if succeeds { result.1 == (@times.units.value() == 0 or capped != sum) }

  if @min is some(min) and @max is some(max) and max.is_below(min) { fail Misfit.out_of_range }

  rounded = value.times_plus(@times, @plus, @places)
  if @min is some(min) and rounded.is_below(min) { return (min, true) }
  if @max is some(max) and max.is_below(rounded) { return (max, true) }
  if not rounded.is_in_range() { fail Misfit.out_of_range }
  (rounded, @times.units.is_zero())
}
