// Each expected figure was worked out by hand.

test "a weighing gives its mass times its purity, over its volume" {
  expect of_weighing(100.2, 99.5, 100) == 996.99
  expect of_weighing(25.13, 98, 25) == 985.096
  expect of_weighing(2, 100, 3) == 666.666_666_666_667
}

test "the strongest and the weakest weighings are in range" {
  expect of_weighing(1_000_000, 100, 500) == 2_000_000
  expect of_weighing(0.001, 0.001, 100_000) == 0.000_000_000_1
  expect fits_flask(2_000, 1) and not fits_flask(2_000.001, 1)
}

test "a dilution gives its source's concentration times its aliquot, over its volume" {
  expect of_dilution(996.99, 2.5, 50) == 49.8495
  expect of_dilution(1, 2, 3) == 0.666_666_666_667
  expect of_dilution(2_000_000, 99_999.9999, 100_000) == 1_999_999.998
}

test "a concentration is shown to five figures, with halves rounded up" {
  expect text(996.99, :mg_per_l) == "996.99 mg/L"
  expect text(10, :mg_per_l) == "10.000 mg/L"
  expect text(99.7485, :mg_per_l) == "99.749 mg/L"
  expect text(99.748_499_999, :mg_per_l) == "99.748 mg/L"
  expect text(999.995, :mg_per_l) == "1000.0 mg/L"
  expect text(1_234_567, :mg_per_l) == "1234600 mg/L"
}

test "a concentration is shown in its bottle's unit" {
  expect Unit.all.map(unit => text(2.5, unit)) == [
    "0.0025000 g/L", "2.5000 mg/L", "2500.0 µg/L", "2500000 ng/L",
    "0.0025000 mg/mL", "2.5000 µg/mL", "2500.0 ng/mL",
  ]
}

test "any concentration can be shown in any unit, and a trace isn't shown as a figure" {
  expect text(2_000_000, :ng_per_l) == "2000000000000 ng/L"
  expect text(0.000_000_1, :g_per_l) == "0.00000000010000 g/L"
  expect text(each(0, 0.000_000_099), :mg_per_l) == "< 0.1 ng/L"
}

test "a change is a percentage of the earlier value" {
  expect change_text(80, 100) == "+25.00 %" and change_text(100, 80) == "−20.00 %"
  expect change_text(100, 100) == "none" and change_text(100, 100.001) == "< 0.01 %"
  expect change_text(0, 1) == "—"
}
