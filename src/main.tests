// These tests run the real main on a fake terminal. Time is simulated, so waiting takes no time.
import sockets { FakeSignals }
import system { FakeDisk, FakeEnv, FakeLog, FakeStdin, FakeStdout }
import unix { FakeTerminal }

with Env = FakeEnv { vars: Map(), arguments: ["home"] },
  Fs, Disk, FileInfo, FileControl = FakeDisk.new(),
  Log = FakeLog.new(),
  Signals = FakeSignals.new(),
  Stdin = FakeStdin { input: [], stays_open: true },
  Stdout, Console = FakeStdout.new(),
  Terminal = FakeTerminal.new()

test "q quits, and the terminal is put back" {
  // If the q were lost, the program would rightly keep running.
  run_as_written()
  Stdin.after(2s, "q")
  expect main() == 0 and Terminal.mode is :normal
  expect Stdout.out.contains("Machine")
}

test "Ctrl-C isn't a success" {
  run_as_written()
  Stdin.after(1s, "\x03")
  expect main() == 130
}

test "the terminal is put back after SIGTERM" {
  run_as_written()  // If the signal were lost, the program would rightly keep running.
  Signals.after(1s, :term)
  _ = main()
  expect Terminal.mode is :normal and Signals.exit_signal == :term
}

test "it says so if there's no terminal" {
  Terminal.attached = false
  expect main() == 1 and Log.lines.any(line => line.contains("can't use the terminal"))
}

test "a sheet is typed in and saved, and is there the next time" {
  run_as_written()
  Stdin.after(1s, "awiki\r512\rsq")
  expect main() == 0 and io.read_text("home/outage-plan.txt").contains("wiki restarts on two")

  Stdin.after(1s, "jjjllll3qy")
  expect main() == 0 and io.read_text("home/outage-plan.txt").contains("wiki is up with 2 of 3")
}

test "a damaged sheet is reported, and left alone" {
  Fs.files["home/failover-sheet.json"] = copy `{"machines":[]}`.bytes
  Stdin.after(1s, "sq")
  expect main() == 1 and Fs.files["home/failover-sheet.json"] == `{"machines":[]}`
  expect Log.lines == [`failover: failover-sheet.json: "machines": has the wrong number of items`]
}

test "changes outlast Ctrl-C and a closed window, until they're saved or discarded" {
  run_as_written()
  Stdin.after(1s, "awiki\r512\r")
  if each(true, false) { Stdin.after(2s, "\x03") } else { Signals.after(2s, :hup) }
  _ = main()
  expect not io.exists("home/failover-sheet.json")

  (keys, is_kept) = each(("sq", true), ("qn", false), ("uq", false))
  Stdin.after(1s, keys)
  expect main() == 0 and Stdout.out.contains("are back")
  expect not io.exists("home/unsaved-sheet.json")
  expect open("home").app.sheet.has_service("wiki") == is_kept
}

test "changes that can't be kept are printed" {
  run_as_written()
  Fs.free_bytes = 0
  Stdin.after(1s, "awiki\r512\r\x03")
  expect main() == 1 and Stdout.out.contains(`"name": "wiki"`)
}
