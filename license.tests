test "a minimum stands until the next one begins, in whatever order they're listed" {
  license = License {
    products: Map(),
    minimums: [
      Minimum { from_year: 2025, amount: 0 },
      Minimum { from_year: 2020, amount: 100 },
      Minimum { from_year: 2022, amount: 300 },
    ],
  }

  expect license.minimum_in(each(2019, 2025, 9999)) == 0
  expect license.minimum_in(each(2020, 2021)) == 100
  expect license.minimum_in(each(2022, 2024)) == 300
}
