import ./counting { count_assignments }

type Arm = Int where 0 <= it <= 2
type SmallBlock = List<Arm> where it.size <= 4

test "advancing from the first gives as many different assignments as were counted" (
  a: SmallBlock,
  b: SmallBlock,
  c: SmallBlock,
) {
  real = Assignment { blocks: [a, b, c].map(block => block.map(arm => Int(arm))) }
  var current = real.first(), seen = Set<List<List<Label>>>()
  loop {
    expect not seen.has(current.blocks)
    expect current.first() == real.first()
    seen.add(current.blocks)
    if not current.advance() { break }
  }

  expect "{seen.size}" == count_assignments(real).decimal()
}
