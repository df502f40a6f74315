import ../money { Amount }
import ../records { Change }
import ../samples { change, date }

// The example has a lapse, a narrowing, a revocation and a late grant, with sales among them.
const example: [u8] = embed "../examples/probes.json"

// How much lower each royalty is when the example has one more loss, for those that differ.
fn savings_from(loss: Change) -> List<Text> {
  var records = Records.from_json(example)
  lines = recalculate(records).lines
  records.changes.insert(1, loss)
  var savings = List<Text>()
  for at, line in recalculate(records).lines {
    saved: Amount = lines[at].earned() - line.earned()
    if saved != 0 { savings.push("{line.sale.id} {saved}") }
  }

  savings
}

test "one more loss lowers the later sales that nothing else covers" {
  expect savings_from(change("US-2", "2026-06-30", :lapsed))
    == ["26-2 12500.00", "forecast-27 50000.00"]
}

test "losing what's already lost changes nothing, and a second lapse is refused" {
  day = each("2026-01-01", "2025-01-15")
  expect savings_from(change("US-1", day, :narrowed_to_exclude(["probe", "sensor"]))) == []
  expect savings_from(change("US-1", day, :lapsed)) fails :lapsed_after_loss("US-1", date(day))
}

test "a loss on the day after a sale spares it, even one that bears back royalties" {
  expect savings_from(change("US-2", "2026-07-01", :lapsed)) == ["forecast-27 50000.00"]
  expect savings_from(change("JP-1", "2026-08-21", :lapsed)) == []
}

test "one more revocation reaches back the license's twelve months, and no further" {
  expect savings_from(change("US-2", "2027-06-30", :revoked))
    == ["26-2 12500.00", "forecast-27 50000.00"]
  expect savings_from(change("US-2", "2027-07-01", :revoked)) == ["forecast-27 50000.00"]
}

test "a product that a late grant leaves out forfeits its back royalties" {
  narrowing = change("JP-1", each("2025-01-01", "2026-08-20"), :narrowed_to_exclude(["sensor"]))
  expect savings_from(narrowing) == ["24-2 5000.00"]
}
