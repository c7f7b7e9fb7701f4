// Solves the assignment problem by the Hungarian method.
//
// The library's `graph.min_cost_assignment` takes 32-bit costs, which are too small for our
// amounts.
part matching_lemmas

// Each row's column, and an offset for each column that shows that no other matching is cheaper.
pub data Matching { column_of: List<Size>, column_offset: List<Int> }

// Whether each row has a column of its own, which is its cheapest once the offsets are taken off.
// Only columns that are taken have offsets, and those are below zero. So no other matching's
// offsets come to less, and this one has the least total cost.
pub spec fn Matching.is_cheapest_for(self, costs: [List<Int>], columns: Int) -> Bool {
  has_columns(costs, columns)
    and @column_of.size == costs.size
    and @column_offset.size == columns
    and @column_of.all_distinct(column => column)
    and (every own in @column_of { own < columns })
    and (every column, offset in @column_offset {
      offset == 0 or offset < 0 and @column_of.has(column)
    })
    and every row, own in @column_of {
      every column in 0..columns {
        costs[row][own] - @column_offset[own] <= costs[row][column] - @column_offset[column]
      }
    }
}

// Gives each row of a table a column of its own, for the least total cost.
pub fn cheapest(costs: [List<Int>], columns: Size) -> Matching {
  require costs.size <= columns, every row in costs { row.size == columns }
  claim result.is_cheapest_for(costs, columns)
  claim terminates

  var search = Search {
    row_of: List.filled(columns, none),
    row_offset: List.filled(costs.size, 0),
    column_offset: List.filled(columns, 0),
  }

  for row in 0..costs.size {
    invariant search.has_matched(costs, row)  // The rows so far are matched at the least cost.

    search.add_row(costs, row)
  }

  proof every_row_has_a_column(search.row_of, costs.size)
  column_of: List<Size> =
    List.filled_by(costs.size, row => search.row_of.find(row) else panic("every row was added"))
  prove every column, held in search.row_of {
    if held is some(row) { column_of[row] == column }
  }

  Matching { column_of, column_offset: search.column_offset }
}

// For each row that's been added, a cost less its two offsets is zero where the row is matched, and
// isn't negative anywhere. That's what makes the matching the cheapest.
type Search { row_of: List<Size?>, row_offset: List<Int>, column_offset: List<Int> }

// The cheapest known way for a new row to push others along until one of them gets a column.
// `via` is the column that the last of them would leave, or none if it's the new row itself.
data Route {
  cost: Int,
  via: Size? = none,
  is_final: Bool = false,
  // How many routes were final when this one was found. It falls along `via`, which can't loop.
  age: ProofOnly<Int> = proof_only(0),
}

fn Search.net_cost(self, costs: [List<Int>], row: Size, column: Size) -> Int {
  costs[row][column] - @row_offset[row] - @column_offset[column]
}

fn Search.add_row(edit self, costs: [List<Int>], new_row: Size) {
  proved require @has_matched(costs, new_row), new_row < costs.size
  claim @has_matched(costs, new_row + 1)
  claim terminates

  (routes, free_column) = @routes_to_free_column(costs, new_row)
  @shift_offsets(costs, new_row, routes, free_column)
  @push_along(costs, new_row, routes, free_column)
}

// Makes the net cost zero all along the final routes.
fn Search.shift_offsets(
  edit self,
  costs: [List<Int>],
  new_row: Size,
  routes: [Route],
  free_column: Size,
) {
  proved require @has_matched(costs, new_row), new_row < costs.size
  proved require @are_shortest(costs, new_row, routes, free_column)
  claim @row_of == old @row_of
  claim @has_matched(costs, new_row), @is_never_negative(costs, new_row + 1)
  claim @are_free_to_follow(costs, new_row, routes)

  spec before = self
  total = routes[free_column].cost
  @row_offset[new_row] += total
  for column, route in routes {
    if route.is_final and @row_of[column] is some(row) {
      @row_offset[row] += total - route.cost
      @column_offset[column] -= total - route.cost
    }
  }

  proof shifting_keeps_order(self, before, costs, new_row, routes, free_column)
}

// Moves each row on the route to the free column into its next column.
fn Search.push_along(
  edit self,
  costs: [List<Int>],
  new_row: Size,
  routes: [Route],
  free_column: Size,
) {
  proved require @has_matched(costs, new_row), new_row < costs.size
  proved require @is_never_negative(costs, new_row + 1), @are_free_to_follow(costs, new_row, routes)
  proved require free_column < @row_of.size,
    routes[free_column].is_final,
    @row_of[free_column] is none
  claim @has_matched(costs, new_row + 1)
  claim terminates

  spec before = self
  var vacant = free_column
  while routes[vacant].via is some(previous) {
    invariant vacant < routes.size and routes[vacant].is_final
    invariant @row_offset == before.row_offset and @column_offset == before.column_offset
    invariant @row_of.size == routes.size
    invariant is_one_to_one(@row_of.with_item_at(vacant, none), new_row)
    invariant every column, held in @row_of {
      if column != vacant and held is some(row) { net(before, costs, row, column) == 0 }
    }

    invariant every column in 0..routes.size {
      if routes[column].age < routes[vacant].age { @row_of[column] == before.row_of[column] }
    }

    decreases routes[vacant].age

    @row_of[vacant] = @row_of[previous]
    vacant = previous
  }

  @row_of[vacant] = new_row
}

// Dijkstra's search, from the new row to the nearest column that's free.
fn Search.routes_to_free_column(self, costs: [List<Int>], new_row: Size) -> (List<Route>, Size) {
  proved require @has_matched(costs, new_row), new_row < costs.size
  claim @are_shortest(costs, new_row, result.0, result.1)
  claim terminates

  var routes =
    List.filled_by(@row_of.size, column => Route { cost: @net_cost(costs, new_row, column) })
  loop {
    invariant @are_real(costs, new_row, routes), @have_no_shortcut(costs, new_row, routes)
    invariant every column, route in routes {
      if route.is_final { @row_of[column] is not none }
    }

    invariant every route in routes { route.age <= routes.count(each => each.is_final) }
    invariant every near in routes {
      every far in routes {
        if near.is_final and not far.is_final { near.cost <= far.cost }
      }
    }

    decreases routes.size - routes.count(route => route.is_final)

    prove any column in 0..@row_of.size { @row_of[column] is none }
    nearest =
      routes.find_min_by(route => (route.is_final, route.cost)) else panic("there's a column")
    prove not routes[nearest].is_final
    routes[nearest].is_final = true
    displaced = @row_of[nearest] else return (routes, nearest)

    spec before = routes
    spec age = routes.count(route => route.is_final)
    cost_so_far = routes[nearest].cost
    for column in 0..routes.size {
      invariant routes.size == before.size, routes.count(route => route.is_final) == age

      cost = cost_so_far + @net_cost(costs, displaced, column)
      if not routes[column].is_final and cost < routes[column].cost {
        routes[column] = Route { cost, via: nearest, age: proof_only(age) }
      }
    }
  }
}
