// Types into the built program, PROGRAM, on a terminal of its own, and checks what it draws.
import exec
import io
import net
import random
import settings
import tasks
import extra/tui

// Plays the program's output on `screen`, which is a terminal emulator, until that shows `text`.
fn wait_for(terminal: net.Conn, edit screen: tui.Pane, text: Str) {
  while not screen.frame(0).text().contains(text) {
    output = tasks.limit_waits(10s, () => terminal.next()) catch _ { none }
    _ = screen.push(output else panic("it didn't show {text}, but {screen.frame(0).text()}"))
  }
}

// Types each group of keys and waits for the text that's beside it, and then quits.
fn play(child: exec.Child, steps: [(Str, Str)]) {
  terminal = Exec.stream(child, :input) else panic("it has no terminal")
  var screen = tui.Pane.new(80, 24, 0)
  wait_for(terminal, edit screen, "Level 1 of")
  for (keys, text) in steps {
    terminal.add(keys.bytes)
    wait_for(terminal, edit screen, text)
  }

  terminal.add("q".bytes)

  // Read to the end, since it can't end while the terminal's buffer is full.
  while tasks.limit_waits(10s, () => terminal.next()) is not none {}
  if not exec.wait_for_end(child) is :exited(0) { panic("it didn't end cleanly") }
}

// A million made-up words, which is more than any real dictionary has.
fn huge_word_list() -> Text {
  var rng = random.new(1), list = ""
  for _ in 0..1_000_000 {
    for _ in 0..rng.between(4, 8) { list.push(u8(rng.between('a', 'z'))) }
    list.push('\n')
  }

  list
}

fn main() {
  program = settings.program("PROGRAM") else panic("PROGRAM isn't set")
  options = exec.Start {
    input: :terminal,
    output: :terminal,
    rows: 24,
    columns: 80,
    input_permit: exec.any_input(),
  }

  :started(usual) = exec.start(program, options) else panic("it didn't start")
  play(usual, [("\x1b[A\x1b[C", "Turns 1"), ("hhhhhh", "★"), ("\r", "Level 2 of 12")])

  piped = exec.run(
    "{program} /dev/stdin",
    exec.Start { input_permit: exec.any_input() },
    timeout: 10s,
    input: "cat dog hen pig",
  )

  if piped.code() != 1 or not piped.error.contains("so it must be a terminal") {
    panic("it didn't refuse piped words, but said {piped.error.utf8_lossy()}")
  }

  io.save("words.txt", huge_word_list())
  :started(huge) = exec.start("{program} words.txt", options) else panic("it didn't start")
  play(huge, [("+".repeat(14), "Level 15 of 15"), ("h".repeat(32), "Words 8 of 8")])
}
