// These tests run the real main on a fake terminal. Time is simulated, so waiting takes no time.
import sockets { FakeSignals }
import system { FakeEnv, FakeLog, FakeStdin, FakeStdout }
import unix { FakeTerminal }
import extra/tui
import ./screens

with Env = FakeEnv.new(),
  Log = FakeLog.new(),
  Signals = FakeSignals.new(),
  Stdin = FakeStdin { input: [], stays_open: true },
  Stdout, Console = FakeStdout.new(),
  Terminal = FakeTerminal.new()

test "q and then y quits, and the terminal is put back" {
  // If the q were lost, the program would rightly keep running.
  run_as_written()
  Stdin.after(1s, " l")
  Stdin.after(2s, "qy")
  expect main() == 0 and Terminal.mode is :normal
  expect Stdout.out.contains("Ferry Sands")
}

test "--seed chooses the spill" {
  run_as_written()
  Env.arguments = ["--seed", "1"]
  Stdin.after(1s, " lll ")
  Stdin.after(2s, " qy")
  expect main() == 0 and Stdout.out.contains("You bag No. 1.")
}

test "the diary is wet, unless --dry is given" {
  run_as_written()
  is_dry = each(false, true)
  Env.arguments = if is_dry { ["--dry", "--seed", "1"] } else { ["--seed", "1"] }
  Stdin.after(1s, "n")
  Stdin.after(2s, "nqy")
  expect main() == 0 and Stdout.out.contains("▒") == not is_dry
}

test "the line that holds No. 1 can be seen on a terminal of 16 colors" {
  run_as_written()
  Env.arguments = ["--seed", "1"]
  Env.vars["TERM"] = "xterm"
  Stdin.after(1s, " lll")
  Stdin.after(2s, "qy")
  expect main() == 0 and not Stdout.out.contains("38;5;") and not Stdout.out.contains("38;2;")

  var pane = tui.Pane.new(80, 24, 0)
  (until_put_back, _) = Stdout.out.cut_bytes("\x1b[?1049l")
  _ = pane.push(until_put_back)
  rows = screens.as_shown(pane.frame(0), :true_color)
  row = rows.first_where(each => screens.visible_text(each).starts_with("3.6 m"))
    else panic("no 3.6 m")
  expect row[15].style.color != :usual
  expect row[10..48].all(glyph => glyph.char == ' ' or glyph.is_visible())
}

test "Ctrl-C isn't a success" {
  run_as_written()
  Stdin.after(1s, "\x03")
  expect main() == 130
}

test "the terminal is put back after SIGTERM" {
  run_as_written()  // If the signal were lost, the program would rightly keep running.
  Signals.after(1s, :term)
  _ = main()
  expect Terminal.mode is :normal and Signals.exit_signal == :term
}

test "it says so if there's no terminal" {
  Terminal.attached = false
  expect main() == 1 and Log.lines.any(line => line.contains("can't use the terminal"))
}
