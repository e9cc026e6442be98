// A program that uses the package. It checks a proxy's table for patterns that are too wide, and
// then shows the owner and the outcome of some hosts.
import hostrules { Host, PatternTable, SuffixList }

type Action = allow | deny

// A real program would read the Public Suffix List from a file.
const suffix_text = """
  co.uk
  github.io
  *.ck
  !www.ck
  """

const requests = [
  "WWW.Example.co.uk.",
  "ads.example.co.uk",
  "badexample.co.uk",
  "stranger.github.io",
  "a.www.ck",
  "a.shop.ck",
  "co.uk",
  "Bücher.de",
  "10.0.0.1",
]

fn main() {
  suffixes = SuffixList.parse(suffix_text)

  var policy = PatternTable<Action>.new()
  policy.add("*.example.co.uk", :allow)
  policy.add("!ads.example.co.uk", :deny)
  policy.add("*.github.io", :allow)
  for warning in policy.warnings(suffixes) { Console.print("warning: {warning}") }

  for request in requests {
    host = Host.parse(request) catch e {
      Console.print("{request}: refused, since {e}")
      continue
    }

    action = policy.closest(host)?.outcome else :deny
    Console.print("{host}: {action.name}, owned by {suffixes.registrable(host) else "nobody"}")
  }
}
