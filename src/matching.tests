import random
import ./helpers { every_order }

fn total_cost(costs: [List<Int>], columns: [Size]) -> Int {
  var total = 0
  for row, column in columns { total += costs[row][column] }
  total
}

test "a row gives up its cheapest column when another needs it more" {
  expect cheapest([[1, 2, 9], [1, 9, 9], [9, 1, 2]], 3).column_of == [1, 0, 2]
}

test "no other matching is cheaper, with or without spare columns" {
  size = each(0..=6)
  rows = each(0..=size)
  spread = each(2, 10, 1_000_000_000_000)
  orders = every_order(size).map(order => copy order[..rows])
  var rng = random.new(1)
  for _ in 0..40 {
    costs = List.filled_by(rows, _ => List.filled_by(size, _ => rng.below(spread) - spread / 2))
    columns = cheapest(costs, size).column_of
    expect orders.has(columns)
    expect orders.map(order => total_cost(costs, order)).min() == total_cost(costs, columns)
  }
}
