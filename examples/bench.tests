import system { FakeEnv, FakeLog, FakeStdout }

fn output_of(take arguments: List<Text>) -> (u8, Text) {
  var stdout = FakeStdout.new()
  code = with Console = edit stdout,
      Log = FakeLog.new(),
      Env = FakeEnv { arguments, trusts_arguments: true } {
    main()
  }

  (code, stdout.out.utf8_lossy())
}

// Tests run on one thread, a lane at a time. test/repeatable.py asks the same bits of the optimized
// program. If these change, then runs that users have recorded no longer replay.
test "an evaluation gives the bits that were recorded" {
  set_time_limit(120s)
  (accuracy, bits) = each(
    ("modest", "946dac4716bd0c2f"),
    ("fine", "f8db359ddc057fd0"),
    ("finest", "968d1889553d9db7"),
  )
  (code, output) = output_of(["3000", accuracy])
  expect code == 0 and output.ends_with("fingerprint {bits}\n")
}

test "bad arguments are refused" {
  expect output_of([]).0 == 2
  expect output_of([each("1", "many")]).0 == 2
  expect output_of(["10", "perfect"]).0 == 2
}
