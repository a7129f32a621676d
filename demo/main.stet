// Splits each host by a list of endings, and says whether it's the same site as the one before.

import boundary { Endings }
import io

fn describe(endings: Endings, host: Str) -> Text {
  split = endings.split(host) else return "not a domain name"
  site = split.site else return "a shared ending"
  "site {site}, ending {split.ending}"
}

fn main() -> u8 {
  args = Env.args()
  [list_path, _, ..] = args else {
    Log.line("usage: demo LIST HOST...")
    return 2
  }

  endings = Endings.parse(io.read_text("{list_path}"))
  hosts = args[1..].map(arg => "{arg}")
  for i, host in hosts {
    is_repeat = i > 0 and endings.is_same_site(hosts[i - 1], host)
    Console.print("{host}: {describe(endings, host)}{if is_repeat { " (same site)" } else { "" }}")
  }

  0
}
