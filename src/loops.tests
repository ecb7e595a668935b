import ./helpers { function_of }

// Lists each way out of a loop that has others in its row.
fn rows(body: Str) -> Text {
  graph = Graph(function_of("{body.replace("; ", "\n")}\nend:\nret"))
  var found = List<Text>()
  for index, others in others_in_row(graph) {
    edge = graph.edges[index]
    if others > 0 {
      found.push("{graph.blocks[edge.from].name}>{graph.blocks[edge.to].name} {others}")
    }
  }

  found.join(", ")
}

test "each loop in a row counts the others, wherever it's left" {
  expect rows("a:; branch r, a; b:; branch r, b; c:; branch r, c") == "a>b 2, b>c 2, c>end 2"
  expect rows("a:; branch r, b; jump a; b:; branch r, end; c:; branch r, b")
    == "a>b 1, b>end 1, c>end 1"
}

test "a row can be inside another loop, which is no part of it" {
  expect rows("top:; add; a:; branch r, a; b:; branch r, b; c:; branch r, top") == "a>b 1, b>c 1"
}

test "a lone loop isn't in a row, however many ways go back to its top" {
  expect rows("a:; branch r, a; branch r, a; branch r, a") == ""
}

test "nested loops, loops on different ways and dead loops aren't in a row" {
  expect rows("a:; add; b:; branch r, b; branch r, a") == ""
  expect rows("branch r, b; a:; branch r, a; ret; b:; branch r, b") == ""
  expect rows("a:; branch r, a; ret; b:; branch r, b") == ""
}
