// Reads a report's text back, so that tests can check what a user sees.

pub data Way { to: Text, times: Int, chance: Text?, range: (Int, Int)? }

pub data Row {
  name: Text,
  cycles: Int,
  landed: Int,
  estimate: Int,
  count: Int,
  basis: Text,
  ways: List<Way>,
}

// The last stop is the way that the route ends, such as "(return)". The steps are between them.
pub data Route { runs: Text, cycles: Int, stops: List<Text>, steps: List<Text> }

// The title is what follows "fn ".
pub data Section { title: Text, rows: List<Row>, routes: List<Route> }

pub fn sections(report: Str) -> List<Section> {
  report.split_text("\nfn ").list()[1..].map(text => read_section(text))
}

fn read_section(text: Str) -> Section {
  (table, route_table) = text.cut_text("likely route")
  lines = table.cut_text("\n\n").0.lines()
  heading = lines.find_where(line => line.starts_with("  block ")) else 0
  var rows = List<Row>()
  for line in lines[heading + 1..] {
    words = line.words().list()
    if words.size <= 4 {
      rows[rows.size - 1].ways.push(read_way(words))
      continue
    }

    rows.push(Row {
      name: words[0],
      cycles: number(words[1]),
      landed: number(words[2]),
      estimate: number(words[4]),
      count: number(words[5]),
      basis: words[6],
      ways: [read_way(words[7..])],
    })
  }

  Section {
    title: lines[0],
    rows,
    routes: (route_table?.cut('\n').1 else "").lines().map(line => read_route(line)),
  }
}

fn read_way(words: [Str]) -> Way {
  Way {
    to: words[0],
    times: number(words[1]),
    chance: words.get(2),
    range: words.get(3).map(word => read_range(word)),
  }
}

fn read_range(word: Str) -> (Int, Int) {
  some((low, some(high))) = word.strip_suffix("%")?.cut('-') else panic("not a range: {word}")
  (number(low), number(high))
}

fn read_route(line: Str) -> Route {
  [runs, cycles, stops] =
    line.split_text("  ").filter(cell => not cell.is_blank()) else panic("not a route: {line}")
  Route {
    runs: runs.trim(),
    cycles: number(cycles.trim()),
    stops: stops.replace(" ~ ", " > ").split_text(" > ").map(stop => copy stop),
    steps: stops.words().filter(word => word == ">" or word == "~").map(step => copy step),
  }
}

pub fn number(word: Str) -> Int {
  word.replace(",", "").parse_digits(10) else panic("not a count: {word}")
}
