const noon = Moment.epoch() + 12h

test "a first version or a replacement is free up to and including its due date" {
  (status, has_revised) = (each(Status.not_started, Status.waiting), each(true, false))
  expect price_at(noon, noon, status, has_revised) is :free
  expect price_at(noon + 1ms, noon, status, has_revised) is :lateness
  expect price_at(noon + 9_000h, none, status, has_revised) is :free
}

test "only a piece's first revision is free, whatever the date" {
  due = each(none, some(noon - 1h), some(noon + 1h))
  expect price_at(noon, due, :returned, false) is :first_revision
  expect price_at(noon, due, :returned, true) is :later_revision
}

test "only a token that was paid for lateness comes back" {
  receipt = Receipt { number: 1, price: each(Price.all), handed_in_at: noon }
  expect receipt.is_spent(noon - 1ms) == (receipt.price is :lateness | :later_revision)
  expect receipt.is_spent(each(none, some(noon))) == (receipt.price is :later_revision)
}
