// Glances at four arrays, and at parts of two. It takes the screen's width and height as optional
// arguments.
import glance { Axis, Choice, Screen }

fn day(index: Int) -> Text { "day {index + 1}" }

fn temperature(index: [Int]) -> Text {
  season = -(F64(index[0]) / 58.1).cos()
  (F64(index[1] * 7 - 2) + season * 9.0 - (F64(index[2]) / 3.8).cos() * 3.0).to_fixed(1)
}

fn quotient(index: [Int]) -> Text {
  "{(F64(index[0]) * 1000.0 / F64(index[1])).round() / 1000.0}"
}

fn print_arrays(screen: Screen) {
  Console.print("The first 40 powers of two, wrapped into panels:")
  Console.print("{glance.show([40], screen, index => 2.pow(index[0]).with_commas())}")

  Console.print("\nA million by a million quotients:")
  sizes = [1_000_000, 1_000_000]
  quotients = glance.show(sizes, screen, quotient)
  Console.print("{quotients}")
  for range in quotients.omitted {
    Console.print("Axis {range.axis} omits the indexes {range.start} to {range.end - 1}.")
  }

  Console.print("\nThe quotients around [5000, 200], which is pointed out:")
  Console.print("{glance.show_part(sizes, [:around(5000), :around(200)], screen, quotient)}")

  Console.print("\nTen years of hourly temperatures, with labels:")
  shape = [
    Axis.labeled_by(3652, day),
    Axis.labeled(["Tromsø", "Lyon", "東京"]),
    Axis.labeled(List.filled_by(24, hour => "{hour.zero_pad(2)}:00")),
  ]

  Console.print("{glance.show_labeled(shape, screen, temperature)}")

  Console.print("\nOne week of them, in Lyon:")
  week: List<Choice> = [:range(182, 189), :fixed(1), :all]
  Console.print("{glance.show_labeled_part(shape, week, screen, temperature)}")

  Console.print("\nAround day 901, in Lyon at noon:")
  noon: List<Choice> = [:around(900), :fixed(1), :around(12)]
  Console.print("{glance.show_labeled_part(shape, noon, screen, temperature)}")

  Console.print("\nFour dimensions:")
  Console.print("{glance.show([100, 100, 100, 100], screen, index => "{F64(index.sum()) / 8.0}")}")
}

fn main() -> u8 {
  screen = match Env.args().map(arg => arg.to_int()) {
    [] => Screen { width: 80, height: 24 }
    [some(width), some(height)] if width >= 0 and height >= 0 => Screen { width, height }
    else => {
      Log.line("usage: demo [WIDTH HEIGHT]")
      return 2
    }
  }

  print_arrays(screen)
  0
}
