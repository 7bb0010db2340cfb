const file = [
  Record { event: :badged_in(:mara), time: 360 },
  Record { event: :switched_on(:fries, 1), signer: :mara },
]

test "a timeline has to keep to the written times and the waits" {
  expect fits([360, 365], file, none)
  expect not fits([360, 364], file, none)
  expect not fits([359, 365], file, none)
  expect not fits([360], file, none)
}

test "an ignored record binds nothing, and the others still do" {
  expect fits([360, 364], file, each(0, 1))
  expect fits([359, 365], file, 0) and not fits([359, 365], file, 1)
}
