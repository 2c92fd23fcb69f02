import ./samples { room_of }

test "each search by shapes leaves a quarter of what it held, up to the largest search in all" {
  var leftovers = Leftovers.new()
  leftovers.add_compact(100)
  left = List.filled_by(6, _ => {
    leftovers.add_shapes(80)
    room_of(1000).after(leftovers).bytes
  })

  expect left == [980, 960, 940, 920, 900, 900]
}

test "no search may begin unless the largest would still fit" {
  var leftovers = Leftovers.new()
  leftovers.add_compact(100)
  leftovers.add_shapes(40)
  expect room_of(110).after(leftovers).bytes == 100
  expect room_of(109).after(leftovers) fails OutOfMemory { .. }
}
