const halves = Scale { min: 0, max: 10, step: 0.5 }

test "each raw score gets one reported score" {
  made = Conversion.of([0, 9.6, 10.4, 20], 20, halves) else panic("these are in order")
  expect made.reported == [0, 5, 5, 10]
}

test "equivalents that fall or leave the reference paper make no table" {
  expect Conversion.of([0, 10.000001, 10, 20], 20, halves) is none
  expect Conversion.of([0, 20.000001], 20, halves) is none
  expect Conversion.of([-0.000001, 20], 20, halves) is none
}
