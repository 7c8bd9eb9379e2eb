// Types into the built program, PROGRAM, on a terminal of its own, and checks what it draws.
import exec
import io
import net
import random
import settings
import tasks
import extra/tui

// Plays the program's output on `screen`, which is a terminal emulator, until that shows `text`.
fn wait_for(terminal: net.Conn, edit screen: tui.Pane, text: Str) {
  while not screen.frame(0).text().contains(text) {
    output = tasks.limit_waits(10s, () => terminal.next()) catch _ { none }
    _ = screen.push(output else panic("it didn't show {text}, but {screen.frame(0).text()}"))
  }
}

// Types each group of keys, and waits for the text that's beside it.
fn type_steps(terminal: net.Conn, steps: [(Str, Str)]) {
  var screen = tui.Pane.new(80, 24, 0)
  wait_for(terminal, edit screen, "Level ")
  for (keys, text) in steps {
    terminal.add(keys.bytes)
    wait_for(terminal, edit screen, text)
  }
}

fn play(child: exec.Child, steps: [(Str, Str)]) {
  terminal = Exec.stream(child, :input) else panic("it has no terminal")
  type_steps(terminal, steps)
  terminal.add("q".bytes)

  // Read to the end, since it can't end while the terminal's buffer is full.
  while tasks.limit_waits(10s, () => terminal.next()) is not none {}
  if not exec.wait_for_end(child) is :exited(0) { panic("it didn't end cleanly") }
}

// A million made-up words, which is more than any real dictionary has.
fn huge_word_list() -> Text {
  var rng = random.new(1), list = ""
  for _ in 0..1_000_000 {
    for _ in 0..rng.between(4, 8) { list.push(u8(rng.between('a', 'z'))) }
    list.push('\n')
  }

  list
}

fn main() {
  program = settings.program("PROGRAM") else panic("PROGRAM isn't set")
  options = exec.Start {
    input: :terminal,
    output: :terminal,
    rows: 24,
    columns: 80,
    input_permit: exec.any_input(),
    // The script's own folder, which keeps it away from anyone's real progress.
    settings: [exec.EnvVar { name: "HOME", value: "." }],
  }

  :started(usual) = exec.start(program, options) else panic("it didn't start")
  play(usual, [
    ("", "Level 1 of"),
    ("\x1b[A\x1b[C", "Turns 1"),
    ("hhhhhh", "★"),
    ("\r", "Level 2 of 12"),
  ])

  :started(killed) = exec.start(program, options) else panic("it didn't start")
  held = Exec.stream(killed, :input) else panic("it has no terminal")
  type_steps(held, [("", "Level 2 of 12"), ("", "Stars 1 of 36"), ("hu", "Hints 1")])
  :started(second) = exec.start(program, options) else panic("it didn't start")
  play(second, [("", "won't save"), ("+", "Level 3 of 12")])
  _ = tasks.sleep(2s)
  _ = exec.stop(killed, :kill, 5s)

  :started(closed) = exec.start(program, options) else panic("it didn't start")
  window = Exec.stream(closed, :input) else panic("it has no terminal")
  type_steps(window, [
    ("", "Level 2 of 12"),
    ("", "Hints 1"),
    ("+", "Level 3 of 12"),
    ("+", "Level 4 of 12"),
  ])
  _ = Net.close(window)
  if tasks.limit_waits(10s, () => exec.wait_for_end(closed)) is not :killed(1) {
    panic("it didn't end by SIGHUP when its terminal was closed")
  }

  :started(last) = exec.start(program, options) else panic("it didn't start")
  play(last, [("", "Level 4 of 12")])

  :started(forgotten) = exec.start(program, options) else panic("it didn't start")
  old_window = Exec.stream(forgotten, :input) else panic("it has no terminal")
  type_steps(old_window, [])
  io.remove(".spinning-letter-rings/built-in.lock")
  :started(newer) = exec.start(program, options) else panic("it didn't start")
  play(newer, [("h".repeat(8), "Stars 2 of 36")])
  _ = Net.close(old_window)
  if tasks.limit_waits(10s, () => exec.wait_for_end(forgotten)) is not :killed(1) {
    panic("the forgotten game didn't end by SIGHUP")
  }

  :started(next) = exec.start(program, options) else panic("it didn't start")
  play(next, [("", "Stars 2 of 36")])

  piped = exec.run(
    "{program} /dev/stdin",
    exec.Start { input_permit: exec.any_input() },
    timeout: 10s,
    input: "cat dog hen pig",
  )

  if piped.code() != 1 or not piped.error.contains("so it must be a terminal") {
    panic("it didn't refuse piped words, but said {piped.error.utf8_lossy()}")
  }

  io.save("words.txt", huge_word_list())
  :started(huge) = exec.start("{program} words.txt", options) else panic("it didn't start")
  play(huge, [
    ("", "Level 1 of"),
    ("+".repeat(14), "Level 15 of 15"),
    ("h".repeat(32), "Words 8 of 8"),
  ])
  :started(again) = exec.start("{program} words.txt", options) else panic("it didn't start")
  play(again, [("", "Words 8 of 8"), ("", "Stars 1 of 45"), ("r", "Turns 0")])
}
