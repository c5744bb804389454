import exec { FakeExec, FakeStreams, Script, Scripts }
import ./samples { link }

with Exec, Scripts = FakeExec.new(), Net = FakeStreams.new()

fn reply_to(script: Script, time_left: Duration = 60s, file: Str = "a") -> Reply {
  Exec.register("helper", script)
  ends_by = Clock.now() + time_left
  fetch("helper", Call {
    download: 1,
    link: link(file),
    offset: 2,
    length: 3,
    speed: 50,
    tariff: :free,
    ends_by,
  })
}

test "a piece has its version, and may be the end of the file" {
  expect parse("9 W/\"a b\"\nx\nz", 2, 3)
    == Piece { edition: Edition { size: 9, version: `W/"a b"` }, offset: 2, bytes: "x\nz" }
  expect parse("3 {"v".repeat(999)}\nx", 2, 3)?.edition.version == "v".repeat(999)
  expect parse("3 v1\nx", 2, 3) is not none
  expect parse("1 v2\n", 2, 3) is not none
}

test "a piece that's short, long or has no version is refused" {
  output = each("", "9 v1", "9 v1\nxy", "9 v1\nwxyz", "9\nxyz", "9 \nxyz", "-9 v1\n", "3 v1\nxyz")
  expect parse(output, 2, 3) is none
}

test "the helper is told what to fetch, and how fast" {
  expect reply_to(Script { steps: [:stdout("9 v1\nxyz")] }) is :piece(_)
  expect Exec.calls == [["helper", "https://a.br/a", "2", "3", "50"]]
}

test "each way that the helper can fail" {
  expect reply_to(Script { code: 3 }) == :missing
  expect reply_to(Script { steps: [:stdout("9 v1\nxyz")], code: 1 }) == :failed("exit code 1")
  expect reply_to(Script { steps: [:stdout("x".repeat(5000))] })
    == :failed("it sent more than was asked for")
  expect reply_to(Script { steps: [:stdout("9 v1\nxy")] }) == :failed("its output is wrong")
  expect reply_to(Script { runnable: false }) is :cannot_start(_)
}

test "no helper runs past its call's end" {
  started = Clock.now()
  expect reply_to(Script { steps: [:sleep(1h)], ignores_signals: true })
    == :failed("it took too long")
  expect Clock.now() - started < 61s
  expect reply_to(Script {}, time_left: 0s) is :failed(_) and Exec.calls.size == 1
}

test "an address that's too long to hand over is only that download's failure" {
  Exec.spawn.answer_next(:failed(:too_large))
  expect reply_to(Script {}, file: "f.pdf?q={"ç".repeat(22_000)}") is :failed(_)

  // With a short one, no call could ever start.
  Exec.spawn.answer_next(:failed(:too_large))
  expect reply_to(Script {}) is :cannot_start(_)
}
