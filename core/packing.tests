test "any views come back as they were" (views: List<View>) { expect pack(views).unpack() == views }

test "a step that names no kind is refused" {
  expect PackedViews { kinds: [], steps: [Step { kind: 0, readers: 1, time: 1s }] }.unpack() is none
}
