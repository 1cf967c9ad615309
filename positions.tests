// The positions on either side of where one page ends and the next begins.
data Edge { page: u8 where it < 3, step: u8 where it < 4 }

fn Edge.position(self) -> Size { (Int(@page) + 1) * page_size + Int(@step) - 2 }

type Step = add(Edge) | remove(Edge) | add_all(List<Edge>) | remove_all(List<Edge>)

test "a set of positions agrees with a plain set, and keeps no empty page" (
  steps: List<Step>,
  end: Edge,
) {
  var positions = Positions.new(), model = Set<Size>()
  for step in steps {
    match step {
      :add(edge) => {
        positions.add(edge.position())
        model.add(edge.position())
      }
      :remove(edge) => {
        positions.remove(edge.position())
        model.swap_remove(edge.position())
      }
      :add_all(edges) => {
        positions.add_all(Positions.of(edges.map(edge => edge.position())))
        for edge in edges { model.add(edge.position()) }
      }
      :remove_all(edges) => {
        positions.remove_all(Positions.of(edges.map(edge => edge.position())))
        for edge in edges { model.swap_remove(edge.position()) }
      }
    }

    expect positions.list() == model.keys().sorted()
    expect positions.list_before(end.position())
      == positions.list().filter(at => at < end.position())
    expect model.all(position => positions.has(position)) and not positions.has(0)
    expect positions.pages.size == Set.of(model.map(position => position / page_size)).size
  }
}
