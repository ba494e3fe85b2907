import ./board { standard_frame, standard_rectangle }
import ./shapes { Extent, Place, Shape }

fn Arrangement.layout(self, board: Board) -> List<Place> {
  board.links.filter(link => @partners[link.first] == link.second).map(link => link.place)
}

test "the set stays complete, however it's rearranged" (
  seed: u32,
  is_frame: Bool,
  exchanges: List<(u8, u8)>,
) {
  frame = standard_frame(4) else panic("double-four has a frame")
  board = Board(4, if is_frame { frame } else { standard_rectangle(4) })
  var rng = random.new(seed)
  var laid = Arrangement.shuffled(board, edit rng)
  expect laid.grid(board).is_solved_by(laid.layout(board))

  for (one, other) in exchanges { laid.exchange(one % 30, other % 30) }
  expect laid.grid(board).is_solved_by(laid.layout(board))
}

test "every tiling turns up" {
  ring = standard_frame(2) else panic("double-two has a frame")
  (shape, tiling_count) = each((standard_rectangle(2), 11), (ring, 2))
  board = Board(2, shape)
  var rng = random.new(1), seen = Set<List<Int>>()
  for _ in 0..200 { seen.add(random_tiling(board, edit rng)) }
  expect seen.size == tiling_count
}

// A walk that has to find its way back to where it began can take hours on this board.
test "a frame with long, thick sides and thin ends is shuffled promptly" (seed: u32) {
  shape = Shape { outer: Extent { columns: 44, rows: 7 }, hole: Extent { columns: 42, rows: 3 } }
  board = Board(12, shape)
  var rng = random.new(seed)
  laid = Arrangement.shuffled(board, edit rng)
  expect laid.grid(board).is_solved_by(laid.layout(board))
}
