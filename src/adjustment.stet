// What an editor does to a number, and whether that builds on the number or discards it.
import json { Json, Number, RawJson }
import ./amount { Amount, Places, shortest_spelling }

const default_places = 6

// The members apply in this order. They're kept as they were written, for the trail.
pub data Adjustment {
  times: Number? = none,
  plus: Number? = none,
  places: WrittenPlaces? = none,
  min: Number? = none,
  max: Number? = none,
} where (times else plus else places else min else max) is not none, "can't be empty"

pub Adjustment is Json { null_is_none = false }

pub type WrittenPlaces = Number where read_places(it) is not none, "must be a whole number, 0 to 9"

fn read_places(number: Number) -> Places? { Places.of(try shortest_spelling(number).to_int()) }

pub type Misfit = not_a_number | out_of_range
pub data Adjusted { value: RawJson, discards: Bool }

// `value` is none for a field that's absent.
pub fn Adjustment.apply(self, value: RawJson?) -> Adjusted fails Misfit {
  number = Number.of((value else fail Misfit.not_a_number).text()) else fail Misfit.not_a_number
  (result, discards) = @formula().apply(amount_of(number))
  Adjusted { value: result.written(), discards }
}

// An adjustment whose members have been read, and filled in with their defaults.
data Formula { times: Amount, plus: Amount, places: Places, min: Amount?, max: Amount? }

fn Adjustment.formula(self) -> Formula fails Misfit {
  Formula {
    times: amount_of(@times else Number.from_int(1)),
    plus: amount_of(@plus else Number.from_int(0)),
    places: if @places is some(written) {
      read_places(written) else panic("its type says that it can be read")
    } else {
      default_places
    },
    min: @min.map(amount_of),
    max: @max.map(amount_of),
  }
}

fn amount_of(number: Number) -> Amount fails Misfit {
  Amount.read(number) else fail Misfit.out_of_range
}

// Returns the new value, and whether the old one was discarded.
fn Formula.apply(self, value: Amount) -> (Amount, Bool) fails Misfit {
  if @min is some(min) and @max is some(max) and max.is_below(min) { fail Misfit.out_of_range }

  rounded = value.times_plus(@times, @plus, @places)
  if @min is some(min) and rounded.is_below(min) { return (min, true) }
  if @max is some(max) and max.is_below(rounded) { return (max, true) }
  if not rounded.is_in_range() { fail Misfit.out_of_range }
  (rounded, @times.units.is_zero())
}
