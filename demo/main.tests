import system { FakeLog, FakeStdout }

test "the demo warns of the wide pattern, and decides on each request" {
  var stdout = FakeStdout.new()
  code = with Console = edit stdout, Log = FakeLog.new() { main() }
  expect code == 0
  expect stdout.out.utf8_lossy().lines() == [
    "warning: *.github.io spans many owners, who have names under github.io",
    "www.example.co.uk: allow, owned by example.co.uk",
    "ads.example.co.uk: deny, owned by example.co.uk",
    "badexample.co.uk: deny, owned by badexample.co.uk",
    "stranger.github.io: allow, owned by stranger.github.io",
    "a.www.ck: deny, owned by www.ck",
    "a.shop.ck: deny, owned by a.shop.ck",
    "co.uk: deny, owned by nobody",
    "xn--bcher-kva.de: deny, owned by xn--bcher-kva.de",
    "10.0.0.1: refused, since an IP address, or a name that ends in a number, isn't a host name",
  ]
}
