// Runs the commands in README.md's example, and checks that it shows what each prints.
import error
import exec
import io
import /tools/demo

const readme: Str = embed "../README.md"

// README.md lines its columns up with spaces.
fn words_of(text: Str) -> Text { text.words().list().join(" ") }

fn check(arguments: Str, printed: Str) {
  if not readme.contains("./airplay {arguments}\n")
      or not words_of(readme).contains(words_of(printed)) {
    Console.print("./airplay {arguments}\n{printed}")
    fail error.other("README.md doesn't show that command and what it printed")
  }
}

fn main() {
  program = Env.get("PROGRAM") else fail error.other("PROGRAM has to name the built program")
  demo.write_sound()
  check(
    "index demo/library --out demo/library.index --rate 8000",
    exec.output("{program} index demo/library --out demo/library.index --rate 8000"),
  )

  log = exec.output(
    "{program} log demo/day.raw --index demo/library.index --rate 8000 --start 06:00:00"
  )
  check(
    "log demo/day.raw --index demo/library.index --rate 8000 --start 06:00:00 > demo/mon.tsv",
    log,
  )
  io.save("demo/mon.tsv", log)
  check(
    "report demo/mon.tsv --index demo/library.index",
    exec.output("{program} report demo/mon.tsv --index demo/library.index"),
  )

  check(
    "report demo/mon.tsv --index demo/library.index --each --hours 06:00-06:02",
    exec.output(
      "{program} report demo/mon.tsv --index demo/library.index --each --hours 06:00-06:02"
    ),
  )
}
