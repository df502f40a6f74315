import ./royalties { recalculate }
import ./samples { change, patent_in, records_of, sale_on }

test "empty records have no difference" {
  expect summary(recalculate(records_of([]))) == """
    By product and country, before minimums: no sales

    By year: no sales

    Difference: none

    """
}

test "arrears are shown with the earlier credit that lowered them" {
  var records = records_of([sale_on("2022-06-01", 1000)], [change("US-1", "2022-01-01", :granted)])
  records.patents = [patent_in("US", [])]
  records.earlier_credit = 10
  expect summary(recalculate(records)).ends_with(
    "Difference: 30.00 underpaid\nEarlier credit: 10.00\nOwed to the university: 20.00\n"
  )
}

test "a credit with no later sales is shown as unused" {
  records = records_of([sale_on("2022-06-01", 1000)], [change("US-1", "2022-01-01", :lapsed)])
  expect summary(recalculate(records))
    .ends_with("Using the credit: no sales\n\nUnused credit: 30.00\n")
}
