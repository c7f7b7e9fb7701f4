// What's true at each stage of the Hungarian method.
part of matching

// Whether the table is this wide, which is enough for each row to have a column.
pub spec fn has_columns(costs: [List<Int>], columns: Int) -> Bool {
  costs.size <= columns and every row in costs { row.size == columns }
}

// `Search.net_cost` for proofs, which has a value everywhere.
spec fn net(search: Search, costs: [List<Int>], row: Int, column: Int) -> Int {
  cells = costs.get(row) else return 0
  (cells.get(column) else 0)
    - (search.row_offset.get(row) else 0)
    - (search.column_offset.get(column) else 0)
}

// Whether each of the first `count` rows is in exactly one column, and no other row is in any.
spec fn is_one_to_one(row_of: [Size?], count: Int) -> Bool {
  row_of.count(held => held is not none) == count and every column, held in row_of {
    if held is some(row) {
      row < count and every other in 0..row_of.size { other == column or row_of[other] != held }
    }
  }
}

spec fn Search.is_never_negative(self, costs: [List<Int>], count: Int) -> Bool {
  every row in 0..count {
    every column in 0..@row_of.size { net(self, costs, row, column) >= 0 }
  }
}

// Whether the first `count` rows are matched as cheaply as they can be.
spec fn Search.has_matched(self, costs: [List<Int>], count: Int) -> Bool {
  has_columns(costs, @row_of.size)
    and @row_offset.size == costs.size
    and @column_offset.size == @row_of.size
    and (every column, offset in @column_offset {
      offset == 0 or offset < 0 and @row_of[column] is not none
    })
    and is_one_to_one(@row_of, count)
    and @is_never_negative(costs, count)
    and every column, held in @row_of {
      if held is some(row) { net(self, costs, row, column) == 0 }
    }
}

// Whether each route can be followed back to the new row, and costs what it says.
spec fn Search.are_real(self, costs: [List<Int>], new_row: Int, routes: [Route]) -> Bool {
  routes.size == @row_of.size and every column, route in routes {
    route.age >= 0
      and if route.via is some(previous) {
        previous < routes.size
          and routes[previous].is_final
          and routes[previous].age < route.age
          and @row_of[previous] is some(row)
          and route.cost == routes[previous].cost + net(self, costs, row, column)
      } else {
        route.cost == net(self, costs, new_row, column)
      }
  }
}

// Whether no route would be cheaper straight from the new row, or by way of a final one.
spec fn Search.have_no_shortcut(self, costs: [List<Int>], new_row: Int, routes: [Route]) -> Bool {
  routes.size == @row_of.size and every column, route in routes {
    route.cost <= net(self, costs, new_row, column) and every previous in 0..routes.size {
      if routes[previous].is_final and @row_of[previous] is some(row) {
        route.cost <= routes[previous].cost + net(self, costs, row, column)
      }
    }
  }
}

// Whether the search has ended at `free`, with the cheaper routes final and the dearer ones not.
spec fn Search.are_shortest(
  self,
  costs: [List<Int>],
  new_row: Int,
  routes: [Route],
  free: Int,
) -> Bool {
  @are_real(costs, new_row, routes)
    and @have_no_shortcut(costs, new_row, routes)
    and 0 <= free < routes.size
    and routes[free].is_final
    and @row_of[free] is none
    and every column, route in routes {
      if route.is_final {
        route.cost <= routes[free].cost and (column == free or @row_of[column] is not none)
      } else {
        route.cost >= routes[free].cost
      }
    }
}

// Whether the offsets have been shifted for the new row, and for the first `done` columns.
spec fn Search.is_shifted_from(
  self,
  before: Search,
  new_row: Int,
  routes: [Route],
  total: Int,
  done: Int,
) -> Bool {
  @row_of == before.row_of
    and routes.size == @row_of.size == @column_offset.size == before.column_offset.size
    and 0 <= new_row < @row_offset.size == before.row_offset.size
    and @row_offset[new_row] == before.row_offset[new_row] + total
    and every column, route in routes {
      shift = if column < done and route.is_final { total - route.cost } else { 0 }
      @column_offset[column] == before.column_offset[column] - shift
        and if @row_of[column] is some(row) {
          row < @row_offset.size and @row_offset[row] == before.row_offset[row] + shift
        }
    }
}

// Whether the last move of each final route has a net cost of zero.
spec fn Search.are_free_to_follow(self, costs: [List<Int>], new_row: Int, routes: [Route]) -> Bool {
  routes.size == @row_of.size and every column, route in routes {
    if route.is_final {
      route.age >= 0
        and if route.via is some(previous) {
          previous < routes.size
            and routes[previous].is_final
            and routes[previous].age < route.age
            and @row_of[previous] is some(row)
            and net(self, costs, row, column) == 0
        } else {
          net(self, costs, new_row, column) == 0
        }
    }
  }
}

proof fn shifting_keeps_order(
  after: Search,
  before: Search,
  costs: [List<Int>],
  new_row: Int,
  routes: [Route],
  free: Int,
) {
  require before.has_matched(costs, new_row), before.are_shortest(costs, new_row, routes, free)
  require after.is_shifted_from(before, new_row, routes, routes[free].cost, routes.size)
  claim after.has_matched(costs, new_row), after.is_never_negative(costs, new_row + 1)
  claim after.are_free_to_follow(costs, new_row, routes)

  every_row_has_a_column(before.row_of, new_row)
}

proof fn every_row_has_a_column(row_of: [Size?], count: Int) {
  require is_one_to_one(row_of, count)
  claim every row in 0..count {
    any column in 0..row_of.size { row_of[column] is some(held) and held == row }
  }

  spec held = row_of.filter(each => each is not none)
  pigeonhole_in_range(held, each => each else 0, 0, count)
}
