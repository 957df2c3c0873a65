test "a share is rounded to a tenth of a percent" {
  expect [percent(1, 3), percent(2, 3), percent(1, 2), percent(1, 2000)]
    == ["33.3%", "66.7%", "50.0%", "0.1%"]
}

test "only never is shown as 0%, and only always as 100%" {
  most = Int.max_value()
  expect [percent(0, most), percent(1, most), percent(most - 1, most), percent(most, most)]
    == ["0.0%", "<0.1%", ">99.9%", "100.0%"]
}
