fn two_readers() -> Readers {
  var readers = Readers()
  expect readers.add(70, version: 2, is_awaited: true) == 1
  expect readers.add(30, version: 0, is_awaited: false) == 2
  readers
}

test "readers are numbered from 1, in the order that they came" {
  readers = two_readers()
  expect readers.find(70) == Reader { key: 70, number: 1, version: 2, is_awaited: true }
  expect readers.find(30) == Reader { key: 30, number: 2, version: 0, is_awaited: false }
  expect readers.find(50) is none
  expect [0, 1, 2, 3].filter(number => readers.has_number(number)) == [1, 2]
}

test "a reader is only ticked off once, and keeps their number when they're moved" {
  var readers = two_readers()
  expect readers.tick_off(1) and not readers.tick_off(1)
  readers.move(70, version: 1)
  expect readers.find(70) == Reader { key: 70, number: 1, version: 1, is_awaited: false }
  expect readers.count() == 2
}
