import system { FakeStdout }

const expected: [u8] = embed "expected.txt"

test "voice flows whenever there's a link, and the picture comes back layer by layer" {
  var stdout = FakeStdout.new()
  code = with Console = edit stdout { main() }
  expect code == 0 and stdout.out == expected
}
