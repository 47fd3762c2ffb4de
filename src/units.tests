fn expanded(text: Str) -> Text { Unit.read(text).text() }

test "old abbreviations are kept, alone and in compound units" {
  expect expanded("Lbs.") == "pound"
  expect expanded("c/s") == "case"
  expect expanded("oz / sq yd") == "ounce/square yard"
  expect expanded("kg*m/s^2") == "kilogram*metre/second^2"
}

test "a name that the old module doesn't know stands for itself" {
  expect expanded(" Half Pallet ") == "half pallet"
}

test "powers are gathered from left to right" {
  expect Unit.read("m*m/hr*m") == Unit.read("h^-1*metres^3")
  expect expanded("1/kg") == "1/kilogram"
  expect Unit.read(each("m/m", "m^0")) == Unit.one()
}

test "malformed units are refused" {
  expect Unit.read(each("", "kg/", "*m", "m^", "m^1.5", "m^2^2", "2 kg", "m^1001")) fails NotAUnit {
    ..,
  }

  expect Unit.read("m^1000*m") fails measure.TooLarge {}
}

test "a name can't hold a control character" {
  expect Unit.read("\x1b[31mbox") fails NotAUnit { .. }
}
