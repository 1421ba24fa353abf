// Long texts take time, and so do many references, but the two times have to add and not multiply.
// They'd multiply if any text were hashed, compared or copied again for each reference or wait.
import placeholders

const long = 1_000_000
const many = 20_000

type Ending = resolves | missing | required | cycle | malformed

// Settings are expanded in sorted order, so this decides which of them wait for which.
type Order = hub_first | users_first | leaves_first

data Multiplies { ending: Ending, order: Order }

// `count` users share a hub, which refers to `count` leaves and then ends as `ending` says. Every
// kind of text that a template can hold is there with `length` bytes, a few times at most.
fn settings_of(ending: Ending, order: Order, length: Size, count: Size) -> List<(Text, Text)> {
  pad = "x".repeat(length)
  hub = if order is :hub_first { "a{pad}" } else { "hub{pad}" }
  user = if order is :users_first { "a" } else { "user" }
  leaf = if order is :leaves_first { "a" } else { "leaf" }
  leaves = List.filled_by(count, n => "$\{{leaf}{n}}").join("")
  end = match ending {
    :resolves => "$\{unset{pad}:-}"
    :missing => "$\{unset{pad}}"
    :required => "$\{unset{pad}:?{pad}}"
    :cycle => "$\{{hub}}"
    :malformed => "$\{unset{pad}"
  }

  var settings: List<(Text, Text)> = [
    ("shared", "$\{{hub}}"),
    (hub, "$\{one:-{pad}}$\{one:?{pad}}{leaves}$\{end}"),
    ("end", end),
    ("one", "1"),
  ]

  // This one already has a long text when it starts to wait for the leaves.
  settings.push(("{hub}.text", pad + leaves.replace(leaf, "{leaf}.")))
  for n in 0..count {
    settings.push(("{user}{n}", `${shared}`))
    settings.push(("{leaf}{n}", ""))
    settings.push(("{leaf}.{n}", ""))
  }

  settings
}

fn time_of(settings: [(Text, Text)]) -> Duration {
  start = Clock.monotonic()
  _ = placeholders.resolve(settings).failed_names()
  Clock.monotonic() - start
}

// The times are only compared with one another, so the machine's speed doesn't matter.
fn adds_up(ending: Ending, order: Order) -> Bool {
  apart =
    time_of(settings_of(ending, order, long, 1)) + time_of(settings_of(ending, order, 1, many))
  time_of(settings_of(ending, order, long, many)) < apart * 4
}

fn main() {
  for ending in Ending.all {
    for order in Order.all {
      // A busy machine can spoil one try.
      if not (adds_up(ending, order) or adds_up(ending, order) or adds_up(ending, order)) {
        fail Multiplies { ending, order }
      }
    }
  }
}
