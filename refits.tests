test "a refit is due once the work since the last is over 16 units for each patch" {
  var meter = RefitMeter(10)
  meter.count(160)
  expect not meter.take_due()

  meter.count(1)
  expect meter.take_due() and not meter.take_due()
}
