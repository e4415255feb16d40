test "a value that the new type can hold is converted" {
  expect convert("-3", :int, :float) == "-3"
  expect convert("3.0", :float, :int) == "3"
  expect convert("1e3", :float, :int) == "1000"
  expect convert("0.10", :float, :text) == "0.10"
  expect convert("+42", :text, :int) == "42"
  expect convert(".5", :text, :float) == "0.5"
  expect convert("true", :text, :bool) == "true"
  expect convert("true", :bool, :int) == "1"
  expect convert("false", :bool, :float) == "0"
  expect convert("0", :int, :bool) == "false"
  expect convert("1.0", :float, :bool) == "true"
}

test "a value that would be rounded or guessed isn't" {
  expect convert("2.5", :float, :int) is none
  expect convert("9223372036854775808", :float, :int) is none
  expect convert("9007199254740993", :int, :float) is none
  expect convert("9223372036854775807", :int, :float) is none
  expect convert("2", :int, :bool) is none
  expect convert("Ann", :text, each(Builtin.int, Builtin.float, Builtin.bool)) is none
}

test "a value that doesn't fit its old type isn't converted" {
  expect convert("lots", each(Builtin.int, Builtin.float, Builtin.bool), each(Builtin.all)) is none
}

test "an int that's converted can be converted back" (number: Int, to: Builtin) {
  converted = convert("{number}", :int, to) else return
  expect to.accepts(converted)
  expect convert(converted, to, :int) == "{number}"
}

test "a float that's converted can be converted back" (number: F64, to: Builtin) {
  converted = convert("{number}", :float, to) else return
  expect to.accepts(converted)
  expect (convert(converted, to, :float) else "").to_float() == number
}
