// These tests run the real main on a fake terminal. Time is simulated, so waiting takes no time.
import sockets { FakeSignals }
import system { FakeEnv, FakeLog, FakeStdin, FakeStdout }
import unix { FakeTerminal }
import ./player { down, home, long_proof }

with Env = FakeEnv.new(),
  Log = FakeLog.new(),
  Signals = FakeSignals.new(),
  Stdin = FakeStdin { input: [], stays_open: true },
  Stdout, Console = FakeStdout.new(),
  Terminal = FakeTerminal.new()

test "q and then y quit, and the terminal is put back" {
  // If a key were lost, the program would rightly keep running.
  run_as_written()
  Stdin.after(2s, "qy")
  expect main() == 0 and Terminal.mode is :normal
  expect Stdout.out.contains("flawless")
}

test "after a slip onto q, the game goes on until y answers the question" {
  run_as_written()
  Env.arguments = ["--seed", "3"]
  Stdin.after(1s, "\r qn")
  Stdin.after(2s, "qqq")
  Stdin.after(3s, "y")
  start = Clock.monotonic()
  expect main() == 0 and Clock.monotonic() - start >= 3s
  expect Stdout.out.contains("To carry on from case 1, run: checklist --seed 3 --case 1")
}

test "Ctrl-C isn't a success, and doesn't wait for an answer" {
  run_as_written()
  Stdin.after(1s, each("\x03", "q\x03"))
  expect main() == 130
}

test "the terminal is put back after SIGTERM" {
  run_as_written()  // If the signal were lost, the program would rightly keep running.
  Signals.after(1s, :term)
  _ = main()
  expect Terminal.mode is :normal and Signals.exit_signal == :term
}

test "with no terminal, the game says that it can't use one, and exits with 1" {
  Terminal.attached = false
  expect main() == 1 and Log.lines.any(line => line.contains("can't use the terminal"))
}

test "the options choose the case, and quitting says how to come back to it" {
  run_as_written()
  Env.arguments = ["--seed", "4294967295", "--case", "3"]
  Stdin.after(1s, "qy")
  expect main() == 0 and Stdout.out.contains("Case 3 of 6")
  expect Stdout.out.contains("checklist --seed 4294967295 --case 3")
}

test "after a case is closed, the one to come back to is the next" {
  run_as_written()
  Env.arguments = ["--seed", "5"]
  Stdin.after(1s, "\rn n aqy")
  expect main() == 0 and Stdout.out.contains("checklist --seed 5 --case 2")
}

// Nudges give this case's proof, which has four suspects.
test "until an entry is named, the case to come back to is the same one" {
  run_as_written()
  Env.arguments = ["--seed", "11", "--case", "6"]
  Stdin.after(1s, "\r" + "n ".repeat(7) + "a")
  Stdin.after(2s, each("qy", "\x1bqy", "\r\x03"))
  _ = main()
  expect Stdout.out.contains("The back office")
    and Stdout.out.contains("checklist --seed 11 --case 6")
}

test "quitting from the report is a success, with no case to come back to" {
  run_as_written()
  Env.arguments = ["--seed", "11", "--case", "6"]
  pins = long_proof.words().map(name => "x/{name}\r{home} ").join("")
  Stdin.after(1s, "\rnn" + pins + "a" + down + "\ry")
  Stdin.after(2s, "qn")
  Stdin.after(3s, "n")
  Stdin.after(4s, "qy")
  expect main() == 0 and Stdout.out.contains("Keeper of the Clipboard")
  expect not Stdout.out.contains("To carry on")
}

test "a case or a seed that's out of range is refused" {
  run_as_written()
  Env.arguments = each(["--case", "0"], ["--case", "7"], ["--seed", "-1"], ["--seed", "4294967296"])
  expect main() == 2
}
