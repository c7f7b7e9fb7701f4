// Solves the assignment problem by the Hungarian method.
//
// The library's `graph.min_cost_assignment` takes 32-bit costs, which are too small for our
// amounts.

// Gives each row of a square table a column of its own, for the least total cost. Returns each
// row's column.
pub fn cheapest(costs: [List<Int>]) -> List<Size> {
  require every row in costs { row.size == costs.size }

  var search = Search {
    row_of: List.filled(costs.size, none),
    row_offset: List.filled(costs.size, 0),
    column_offset: List.filled(costs.size, 0),
  }

  for row in 0..costs.size { search.add_row(costs, row) }

  List.filled_by(costs.size, row => search.row_of.find(row) else panic("every row was added"))
}

// For each row that's been added, a cost less its two offsets is zero where the row is matched, and
// isn't negative anywhere. That's what makes the matching the cheapest.
type Search { row_of: List<Size?>, row_offset: List<Int>, column_offset: List<Int> }

// The cheapest known way for a new row to push others along until one of them gets a column.
// `via` is the column that the last of them would leave, or none if it's the new row itself.
data Route { cost: Int, via: Size? = none, is_final: Bool = false }

fn Search.net_cost(self, costs: [List<Int>], row: Size, column: Size) -> Int {
  costs[row][column] - @row_offset[row] - @column_offset[column]
}

fn Search.add_row(edit self, costs: [List<Int>], new_row: Size) {
  (routes, free_column) = @routes_to_free_column(costs, new_row)

  total = routes[free_column].cost
  @row_offset[new_row] += total
  for column, route in routes {
    if route.is_final and @row_of[column] is some(row) {
      @row_offset[row] += total - route.cost
      @column_offset[column] -= total - route.cost
    }
  }

  var vacant = free_column
  while routes[vacant].via is some(previous) {
    @row_of[vacant] = @row_of[previous]
    vacant = previous
  }

  @row_of[vacant] = new_row
}

// Dijkstra's search, from the new row to the nearest column that's free.
fn Search.routes_to_free_column(self, costs: [List<Int>], new_row: Size) -> (List<Route>, Size) {
  var routes =
    List.filled_by(costs.size, column => Route { cost: @net_cost(costs, new_row, column) })
  loop {
    nearest =
      routes.find_min_by(route => (route.is_final, route.cost)) else panic("there's a column")
    routes[nearest].is_final = true
    displaced = @row_of[nearest] else return (routes, nearest)

    cost_so_far = routes[nearest].cost
    for column in 0..routes.size {
      cost = cost_so_far + @net_cost(costs, displaced, column)
      if not routes[column].is_final and cost < routes[column].cost {
        routes[column] = Route { cost, via: nearest }
      }
    }
  }
}
