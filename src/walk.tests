test "a walk starts at the first assignment, wherever the real one is, and visits each once" {
  all: List<List<Int>> = [[0, 0, 1], [0, 1, 0], [1, 0, 0]]
  var walk = Walk.new(Assignment { blocks: [each(all)] })
  var visited: List<List<Int>> = [walk.current.blocks[0]]
  while walk.advance() { visited.push(walk.current.blocks[0]) }
  expect visited == all
}
