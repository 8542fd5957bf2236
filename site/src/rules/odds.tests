fn text(deals: Int, out_of: Int) -> Text { Chance { deals, out_of }.text() }

expect text(1, 3) == "33%" and text(2, 3) == "67%"
expect text(0, 900) == "0%" and text(1, 900) == "<1%"
expect text(900, 900) == "100%" and text(899, 900) == ">99%"
expect Odds { deals: [3, 9, 9, 1] }.favorite() == 1

test "one deal in 57 million billion decides whether a chance is above a half" {
  out_of = 57_407_703_889_536_000
  expect not Chance { deals: out_of / 2, out_of }.is_above(50)
  expect Chance { deals: out_of / 2 + 1, out_of }.is_above(50)
  expect text(out_of, out_of) == "100%" and text(out_of - 1, out_of) == ">99%"
}
