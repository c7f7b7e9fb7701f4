// These tests run the real main on a fake terminal. Time is simulated, so waiting takes no time.
import sockets { FakeSignals }
import system { FakeEnv, FakeLog, FakeStdin, FakeStdout }
import unix { FakeStderr, FakeTerminal }
import ./keys { escape, left }
import ./screen/houses { three_friends }

with Env = FakeEnv.new(),
  Log = FakeLog.new(),
  Signals = FakeSignals.new(),
  Stderr = FakeStderr.new(),
  Stdin = FakeStdin { input: [], stays_open: true },
  Stdout, Console = FakeStdout.new(),
  Terminal = FakeTerminal.new()

test "the shares are printed once the terminal is put back" {
  run_as_written()  // If a key were lost, the program would rightly keep running.
  Stdin.after(1s, "xss")
  Stdin.after(2s, "q\r")
  expect main() == 0 and Terminal.mode is :normal

  (_, after_screen) = Stdout.out.cut_bytes("\x1b[?1049l")
  printed = after_screen else panic("the screen wasn't closed")
  expect printed.contains("Sea view  Ana & Ben  1,118.00\n") and printed.contains("For June\n")
}

test "the example in README.md runs from the first key to the printout" {
  run_as_written()
  Stdin.after(1s, three_friends + "sq\r")
  expect main() == 0
  expect Stdout.out.contains("Suite  Bo     500.00\nLoft   Ann    300.00\nNook   Cy     100.00\n")
}

test "a board that's untouched, or all undone, closes at once, and prints nothing" {
  run_as_written()
  Stdin.after(1s, each("q", "xssuuuq"))
  expect main() == 0 and not Stdout.out.contains("Vacation House Room Split\n")
}

test "Ctrl-C isn't a success, and prints nothing" {
  run_as_written()
  Stdin.after(1s, "xss\x03")
  expect main() == 130 and not Stdout.out.contains("For June")
}

test "the terminal is put back after SIGTERM" {
  run_as_written()  // If the signal were lost, the program would rightly keep running.
  Signals.after(1s, :term)
  _ = main()
  expect Terminal.mode is :normal and Signals.exit_signal == :term
}

test "an unfinished board prints what was entered, and no shares" {
  run_as_written()
  Stdin.after(1s, "900\r")
  Stdin.after(2s, "{escape}{left}q\r")
  expect main() == 0

  (_, after_screen) = Stdout.out.cut_bytes("\x1b[?1049l")
  printed = after_screen else panic("the screen wasn't closed")
  expect printed.contains("Not ready.")
  expect printed.contains("Rent 900.00") and not printed.contains("Share")
}

test "a wrong argument exits with 2, before the terminal is touched" {
  Env.arguments = ["--rent"]
  expect main() == 2 and Stdout.out.is_empty()
}

test "with no terminal, the program says so and exits with 1" {
  Terminal.attached = false
  expect main() == 1 and Log.lines.any(line => line.contains("can't use the terminal"))
}

test "a printout that can't be written isn't a success" {
  run_as_written()
  Stdin.after(1s, "xss")
  Stdin.after(2s, "q\r")
  Stdout.lost = true
  expect main() == 1 and Log.lines.any(line => line.contains("can't print the shares"))
}

test "a printout that can't be written isn't lost" {
  run_as_written()
  Stdin.after(1s, "xssq\r")
  Stdout.lost = true
  expect main() == 1 and Stderr.bytes.contains("Sea view  Ana & Ben  1,118.00\n")
}
