import random
import ./helpers { Step, generated_function, walked_counts }

test "counts that balance are a flow that balances, and come back unchanged" (
  steps: List<Step>,
  seed: u32,
) {
  var rng = random.new(seed)
  graph = Graph(generated_function(steps))
  counts = walked_counts(graph, 1, edit rng)
  flows = flows_of(graph, counts)
  expect counts_of(graph, flows) == counts

  var surplus = List.filled(node_count(graph), 0)
  for index, arc in bare_arcs(graph) {
    surplus[arc.from] -= flows[index]
    surplus[arc.to] += flows[index]
  }

  expect surplus.all(amount => amount == 0)
}
