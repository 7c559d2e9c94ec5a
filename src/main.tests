// These tests run the real main on a fake terminal. Time is simulated, so waiting takes no time.
import sockets { FakeSignals }
import system { FakeEnv, FakeLog, FakeStdin, FakeStdout }
import unix { FakeTerminal }
import extra/tui
import ./onlooker { Screen }
import ./player { enter, pause, resume, start }

with Env = FakeEnv.new(),
  Log = FakeLog.new(),
  Signals = FakeSignals.new(),
  Stdin = FakeStdin { input: [], stays_open: true },
  Stdout, Console = FakeStdout.new(),
  Terminal = FakeTerminal.new()

test "q quits, and the terminal is put back" {
  // If the q were lost, the program would rightly keep running.
  run_as_written()
  Stdin.after(2s, "q")
  expect main() == 0 and Terminal.mode is :normal
  expect Stdout.out.contains("WALKER")
}

test "no best walk is printed after leaving from the title" {
  run_as_written()
  (key, code) = each(("q", 0), ("\x03", 130))
  Env.arguments = ["--seed", "7"]
  Stdin.after(1s, key)
  expect main() == code and not Stdout.out.contains("Best walk")
}

test "a walk of no steps is printed as the best, even on the least or the greatest seed" {
  run_as_written()
  Env.arguments = ["--seed", each("7", "-9223372036854775808", "9223372036854775807")]
  Stdin.after(1s, "{start}qq")
  expect main() == 0 and Stdout.out.ends_with("Best walk: 0 blocks\n")
}

test "the best walk is printed at the end" {
  run_as_written()
  Env.arguments = ["--seed", "1"]
  Stdin.after(1s, start)
  Stdin.after(14s, "qq")
  expect main() == 0 and Stdout.out.ends_with("Best walk: 1 block\n")
}

test "it's the best walk that's printed, and not the last" {
  run_as_written()
  Env.arguments = ["--seed", "1"]
  Stdin.after(1s, start)
  Stdin.after(14s, "a".repeat(20))
  Stdin.after(15s, "{enter}qq")
  expect main() == 0 and Stdout.out.ends_with("Best walk: 1 block\n")
}

test "two Qs quit at once, even if the first has to wait to pause" {
  run_as_written()
  Env.arguments = ["--seed", "7"]
  Stdin.after(1s, start + pause + resume)
  Stdin.after(1500ms, "q")
  Stdin.after(1750ms, "q")
  expect main() == 0 and Stdout.out.ends_with("Best walk: 0 blocks\n")
  expect Stdout.out.contains("Stopping")
}

test "either code for Backspace reaches the game from the terminal" {
  run_as_written()
  key = each("\x7f", "\x08", "")
  Env.arguments = ["--seed", "7"]
  Stdin.after(1s, "{start}aaaaaaaa{key}a")
  Stdin.after(1500ms, "\x03")
  expect main() == 130 and Stdout.out.contains("KNOT!") == key.is_empty()
}

test "the seed chooses the street" {
  run_as_written()
  (seed, starts_with_shelter) = each(("1", false), ("3", true))
  Env.arguments = ["--seed", seed]
  Stdin.after(1s, start)
  Stdin.after(1050ms, "\x03")
  _ = main()
  expect Stdout.out.contains("BUS") == starts_with_shelter
}

test "in 16 colors the five names differ, and each leash and dog has its name's color" {
  run_as_written()
  Env.vars["TERM"] = each("xterm", "screen", "linux")
  Env.arguments = ["--seed", "7"]
  Stdin.after(1s, "{start}asd")
  Stdin.after(1050ms, "\x03")
  expect main() == 130

  // The output is played up to where it leaves the game's screen for the shell's.
  var pane = tui.Pane.new(80, 24, 0)
  _ = pane.push(Stdout.out.cut_bytes("\x1b[?1049l").0)
  screen = Screen.new(pane.frame(0))
  expect screen.crossings().size == 3
  leashes = List.filled_by(5, lane => screen.leash(lane))
  expect Set.of(leashes.map(leash => "{leash.label_style.color}")).size == 5
  for leash in leashes {
    expect leash.dog_style.color == leash.label_style.color
    expect leash.cells.all(cell => cell.style.color == leash.label_style.color)
  }
}

test "a seed has to be a number" {
  Env.arguments = ["--seed", "bacon"]
  expect main() == 2
}

test "Ctrl-C isn't a success" {
  run_as_written()
  Stdin.after(1s, "\x03")
  expect main() == 130
}

test "Ctrl-Z gives the terminal back, and the walk returns paused" {
  run_as_written()
  Env.arguments = ["--seed", "7"]
  Stdin.after(1s, start + pause + resume)
  Stdin.after(1550ms, "\x1a")
  Stdin.after(20s, "\x03")
  expect main() == 130 and Stdout.out.ends_with("Best walk: 0 blocks\n")

  // This sequence leaves the game's screen for the shell's.
  output = Stdout.out.utf8_lossy()
  parts = output.split_text("\x1b[?1049l").list()
  expect parts.size == 3 and parts[1].contains("SIT. STAY.")
}

test "the keys and the clock still work after Ctrl-Z" {
  run_as_written()
  Env.arguments = ["--seed", "1"]
  Stdin.after(1s, start)
  Stdin.after(2s, "\x1a")
  Stdin.after(3s, resume)
  Stdin.after(15s, "qq")
  expect main() == 0 and Stdout.out.ends_with("Best walk: 1 block\n")
}

test "the terminal is put back after SIGTERM" {
  run_as_written()  // If the signal were lost, the program would rightly keep running.
  Signals.after(1s, :term)
  _ = main()
  expect Terminal.mode is :normal and Signals.exit_signal == :term
}

test "it says so if there's no terminal" {
  Terminal.attached = false
  expect main() == 1 and Log.lines.any(line => line.contains("can't use the terminal"))
}
