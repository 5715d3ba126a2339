// Why a block of n units, in groups of a, b, ..., has n! / (a! b! ...) orders.

part of counting

// Taking one from a group of a turns a! into (a - 1)!.
proof fn removing_from_group(labels: [Label], at: Int) {
  require 0 <= at < labels.size
  claim group_factorials(labels)
    == group_factorials(labels.without(at)) * labels.count_of(labels[at])

  last = labels.size - 1
  if at < last {
    removing_from_group(labels[..last], at)
    prove labels.without(at)[..last - 1] == labels[..last].without(at)
    prove labels[..last].without(at).count_of(labels[last])
      == labels[..last].count_of(labels[last]) - Int(labels[at] == labels[last])
  }
}

// How many of the units have one of these labels.
spec fn units_with(labels: [Label], chosen: [Label]) -> Int {
  labels.count(label => chosen.has(label))
}

proof fn choosing_another(labels: [Label], chosen: [Label], label: Label) {
  claim units_with(labels, chosen + [label])
    == units_with(labels, chosen) + if chosen.has(label) { 0 } else { labels.count_of(label) }

  if labels.size > 0 { choosing_another(labels[..labels.size - 1], chosen, label) }
}

// Each unit that may go last accounts for (n - 1)! / (a! b! ...) orders.
proof fn number_ending_in(labels: [Label], count: Int) {
  require 0 <= count <= labels.size, labels.size > 0
  decreases (labels.size, count)
  claim orders_ending_in(labels, count).size * group_factorials(labels)
    == factorial(labels.size - 1) * units_with(labels, labels[..count])

  if count > 0 {
    at = count - 1
    number_ending_in(labels, at)
    number_of_orders(labels.without(at))
    removing_from_group(labels, at)
    choosing_another(labels, labels[..at], labels[at])
    prove labels[..count] == labels[..at] + [labels[at]]
  }
}

proof fn number_of_orders(labels: [Label]) {
  decreases (labels.size, labels.size + 1)
  claim orders_ending_in(labels, labels.size).size * group_factorials(labels)
    == factorial(labels.size)

  if labels.size > 0 {
    number_ending_in(labels, labels.size)
    prove units_with(labels, labels) == labels.size
  }
}

proof fn number_of_reorderings(blocks: [List<Label>]) {
  claim all_reorderings(blocks).size * denominator(blocks) == numerator(blocks)

  if blocks.last() is some(last) {
    number_of_reorderings(blocks[..blocks.size - 1])
    number_of_orders(last)
  }
}
