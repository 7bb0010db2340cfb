const file = [
  Record { event: :badged_in(:mara), time: 360 },
  Record { event: :switched_on(:fries, 1), signer: :mara },
]

test "a timeline has to keep to the written times and the waits" {
  expect fits([360, 365], file)
  expect not fits([360, 364], file)
  expect not fits([359, 365], file)
  expect not fits([360], file)
}
