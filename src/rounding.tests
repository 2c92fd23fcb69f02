import ./maze { Maze }
import ./samples { room_of }
import ./simulated { usual }
import ./solver { answer_of }

test "an answer that there's no room to round isn't announced, and a step of 1 needs no room" {
  answer = answer_of(Maze.parse("a . A"), usual)
  expect in_steps(answer, 100, room_of(0)).verdict is :out_of_memory(4000)
  expect in_steps(answer, 1, room_of(0)).verdict is :solved(_)
}
