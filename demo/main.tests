import system { FakeDisk, FakeEnv, FakeLog, FakeStdout }

const list: [u8] = embed "endings.txt"

test "the demo splits and compares hosts" {
  var stdout = FakeStdout.new(), disk = FakeDisk.new()
  disk.files["endings.txt"] = copy list
  env = FakeEnv { arguments: ["endings.txt", "www.shop.co.uk", "Shop.co.uk", "co.uk", "10.0.0.1"] }
  code = with Console = edit stdout, Log = FakeLog.new(), Env = env, Fs, FileInfo = edit disk {
    main()
  }

  expect code == 0
  expect stdout.out.utf8_lossy().lines() == [
    "www.shop.co.uk: site shop.co.uk, ending co.uk",
    "Shop.co.uk: site Shop.co.uk, ending co.uk (same site)",
    "co.uk: a shared ending",
    "10.0.0.1: not a domain name",
  ]
}
