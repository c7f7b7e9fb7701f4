import ./helpers { every_placement, shared_house }
import ./money { Cents }

test "six friends in four bedrooms end in the same split from any placement" {
  values: List<List<Cents>> = [
    [1100_00, 800_00, 500_00, 350_00],
    [900_00, 850_00, 550_00, 400_00],
    [800_00, 700_00, 600_00, 400_00],
    [850_00, 650_00, 620_00, 450_00],
    [700_00, 600_00, 520_00, 480_00],
    [750_00, 640_00, 500_00, 460_00],
  ]

  for start in every_placement(6, [1, 1, 2, 4]) {
    var current = Board.of(shared_house(3650_00, values, [1, 1, 2, 4], start))
    while current.house_after_swaps() is some(home) { current = Board.of(home) }
    expect current.home.placement.room_of == [0, 1, 2, 2, 3, 3]
    expect current.answer?.shares == [1030_00, 780_00, 530_00, 530_00, 390_00, 390_00]
  }
}
