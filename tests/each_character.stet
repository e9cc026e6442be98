// Prints the Unicode version, and then the host that each character gives between "a" and "b.com".
// test/uts46.py runs this.
import hostrules { Host }
import unicode

fn main() {
  Console.print(unicode.version)
  for code in 0..0x11_0000 {
    c = Char.of(u32(code)) else continue
    host = Host.parse("a{c}b.com") catch _ { continue }
    Console.print("{code} {host}")
  }
}
