import ./helpers { house_of, shared_house }
import ./money { Cents }

fn verdict_on(rent: Cents, values: [List<Cents>]) -> (Standing, List<Text>) {
  current = Board.of(house_of(rent, values))
  (standing(current), reasons(current))
}

const no_envy = "Nobody would rather have another room at its price."

test "an unfinished board says what's missing" {
  var home = House.new()
  expect standing(Board.of(home)) == :unfinished
  expect reasons(Board.of(home)) == ["Still to enter: the rent and 1 value."]
  home.set_rent(0)
  home.add_room_and_guest()
  expect reasons(Board.of(home)) == ["Still to enter: 4 values."]
}

test "rounding is mentioned only when it leaves a cent of envy" {
  expect verdict_on(1000, [[600, 600], [600, 600]]) == (:fair, [no_envy])
  expect verdict_on(1001, [[600, 600], [600, 600]])
    == (
      :fair,
      ["Nobody would rather have another room at its price, apart from a cent of rounding."],
    )
}

test "a circle is spelled out, with what each move adds" {
  expect verdict_on(500, [[700, 300], [900, 400]])
    == (
      :unfair,
      [
        "Swaps that add 1.00 of value:",
        "  Ann → Loft (-4.00)",
        "  Bo → Suite (+5.00)",
        "Without swaps, someone is envious at any prices.",
      ],
    )
}

test "a chain is spelled out from its free place" {
  home = shared_house(1000, [[600, 300, 580], [700, 450, 200]], [1, 1, 1], [0, 1])
  expect reasons(Board.of(home))[..3]
    == ["Swaps that add 2.30 of value:", "  Ann → Nook (-0.20)", "  Bo → Suite (+2.50)"]
}

test "the group is told when someone is paid, or pays more than they offered" {
  expect verdict_on(100, [[1000, 0], [500, 0]])
    == (:fair, [no_envy, "Paid by the others to stay: Bo."])
  expect verdict_on(1000, [[400, 0], [0, 400]])
    == (:fair, [no_envy, "Paying more than their room is worth to them: Ann, Bo."])
}
