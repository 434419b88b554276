import system { FakeStdout }

test "the demo prices every order" {
  var stdout = FakeStdout.new()
  code = with Console = edit stdout { main() }
  expect code == 0
  expect stdout.out.utf8_lossy().lines()[..4].join("\n") == """
    discount and ship run side by side: true
    subtotal and tax share their bytes: true
    bytes in a slot: 19
    took 10927387564 cents, after discounts of 774983900
    """
}
