import system { FakeEnv, FakeLog, FakeStdout }

fn run(take arguments: List<Text>) -> (u8, Text) {
  var stdout = FakeStdout.new()
  code = with Console = edit stdout,
      Log = FakeLog.new(),
      Env = FakeEnv { arguments, trusts_arguments: true } {
    main()
  }

  (code, stdout.out.utf8_lossy())
}

test "the bloom and the leaf are a line each" {
  (code, svg) = run([])
  expect code == 0 and svg.starts_with("<svg ") and svg.count("<polyline ") == 2
}

test "covering leaves fewer pixels pink, with the same two lines" {
  (code, svg) = run(["--covering"])
  expect code == 0 and svg.count("<polyline ") == 2
  expect svg.count("h1v1h-1z") < run([]).1.count("h1v1h-1z")
}

test "any other argument is refused" { expect run(["--cover"]) == (2, "") }
