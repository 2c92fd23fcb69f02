import ./samples { room_of }

test "each search by shapes leaves a quarter of what it held, up to the largest search in all" {
  var room = room_of(1000)
  room.note_compact_search(100)
  left = List.filled_by(6, _ => {
    room.note_shape_search(80)
    room.for_search().bytes
  })

  expect left == [980, 960, 940, 920, 900, 900]
}

fn after_two_searches(take room: Room) -> Room {
  room.note_compact_search(100)
  room.note_shape_search(40)
  room
}

test "no search may begin unless the largest would still fit" {
  expect after_two_searches(room_of(110)).for_search().bytes == 100
  expect after_two_searches(room_of(109)).for_search() fails OutOfMemory { .. }
}

test "bytes that are set aside come back, but what a search leaves doesn't" {
  var room = room_of(1000)
  had = room.beside(300, (edit rest) => {
    rest.note_shape_search(80)
    rest.bytes
  })

  expect had == 700 and room.bytes == 1000 and room.for_search().bytes == 980
  expect room.less(300).for_search().bytes == 680
}
