test "a value that the new type can hold is converted" {
  expect convert("-3", :int, :float) == "-3"
  expect convert("3.0", :float, :int) == "3"
  expect convert("1e3", :float, :int) == "1000"
  expect convert("0.10", :float, :text) == "0.10"
  expect convert("+42", :text, :int) == "42"
  expect convert(".5", :text, :float) == "0.5"
  expect convert("true", :text, :bool) == "true"
  expect convert("true", :bool, :int) == "1"
  expect convert("false", :bool, :float) == "0"
  expect convert("0", :int, :bool) == "false"
  expect convert("1.0", :float, :bool) == "true"
}

test "a value that would be rounded or guessed isn't" {
  expect convert("2.5", :float, :int) is none
  expect convert(each("inf", "-inf", "NaN"), :float, each(Builtin.int, Builtin.bool)) is none
  expect convert("9223372036854775808", :float, :int) is none
  expect convert("9007199254740993", :int, :float) is none
  expect convert("9223372036854775807", :int, :float) is none
  expect convert("2", :int, :bool) is none
  expect convert("Ann", :text, each(Builtin.int, Builtin.float, Builtin.bool)) is none
}

test "a number with more digits than a float holds isn't rounded on the way" {
  expect convert("9007199254740993", each(Builtin.float, Builtin.text), :float) is none
  expect convert("9007199254740993", :float, :int) is none
  expect convert("2.00000000000000000001", :float, :int) is none
  expect convert("0.99999999999999999999", :float, :bool) is none
  expect convert("1e-400", :float, each(Builtin.int, Builtin.bool)) is none
  expect convert(each("0.12345678901234567891", "1e-400", "1e-99999999999999999999"), :text, :float)
    is none

  // This is how 2^62 prints. As a float it ends in 904, and as written in 000.
  expect convert("4.611686018427388e18", :float, :int) is none

  // As a float this ends in 128, though it prints as it's written here.
  expect convert("-33248859515096130", :text, :float) is none
}

test "a long number that's exact is still converted" {
  expect convert("2.{"0".repeat(50)}", :float, :int) == "2"
  expect convert("0e99999999999999999999", :float, :bool) == "false"
  expect convert("4611686018427387904", :float, :int) == "4611686018427387904"
  expect convert("4611686018427387904", each(Builtin.int, Builtin.text), :float)
    == "4611686018427387904"
  expect convert("0.30000000000000004", :text, :float) == "0.30000000000000004"
}

type Places = Int where 0 <= it <= 25

test "a float becomes an int just when all of its places are zeros" (
  whole: i32,
  zeros: Places,
  has_more: Bool,
) {
  written = "{whole}.{"0".repeat(zeros)}{if has_more { "1" } else { "0" }}"
  expect convert(written, :float, :int) == if has_more { none } else { some("{whole}") }
}

test "a value that doesn't fit its old type only becomes text" {
  (from, to) = (each(Builtin.int, Builtin.float, Builtin.bool), each(Builtin.all))
  expect convert("lots", from, to) == if to is :text { some("lots") } else { none }
}

test "an int that's converted can be converted back" (number: Int, to: Builtin) {
  converted = convert("{number}", :int, to) else return
  expect to.accepts(converted)
  expect convert(converted, to, :int) == "{number}"
}

test "a float that's converted can be converted back, if it's finite and wouldn't be rounded" (
  number: F64,
  to: Builtin,
) {
  converted = convert("{number}", :float, to) else return
  expect to.accepts(converted)
  back = convert(converted, to, :float)

  // Past 2^53, a float's shortest digits may spell a whole number that no float holds.
  if not number.is_finite() or (converted.to_int() is some(whole) and number.to_int() != whole) {
    expect back is none
  } else {
    expect (back else "").to_float() == number
  }
}
