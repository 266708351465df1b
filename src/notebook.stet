// The pages that the player has jotted down, to look over while she fills in the card.
import ./book { PageNumber }

pub const lines_per_leaf = 12

pub type Notebook { pub readonly pages: List<PageNumber> = [], pub readonly leaf: Size = 0 }

pub fn Notebook.new() -> Notebook { Notebook {} }

// Jots a page down, or crosses it out if it's already there. The pages stay in the book's order,
// which keeps a stain's marks next to its apology.
pub fn Notebook.toggle(edit self, number: PageNumber) {
  if @pages.find(number) is some(at) {
    _ = @pages.remove(at)
  } else {
    @pages.insert(@pages.partition_point(page => page < number), number)
  }

  @leaf = 0
}

pub fn Notebook.leaf_count(self) -> Size { max(@pages.size.ceil_div(lines_per_leaf), 1) }

pub fn Notebook.turn_leaves(edit self, count: Int) {
  @leaf = (@leaf + count).floor_mod(@leaf_count())
}

pub fn Notebook.open_leaf(self) -> [PageNumber] {
  @pages[@leaf * lines_per_leaf..].first_items(lines_per_leaf)
}

test "pages are kept in order, and a second jotting crosses one out" {
  var jotted = Notebook.new()
  for number in [30, 10, 20, 10, 5] { jotted.toggle(number) }
  expect jotted.open_leaf() == [5, 20, 30]
}

test "a long notebook has several leaves, and crossing out never strands her on an empty one" {
  var jotted = Notebook.new()
  for number in 1..=13 { jotted.toggle(number) }
  jotted.turn_leaves(-1)
  expect jotted.open_leaf() == [13]
  jotted.toggle(13)
  expect jotted.open_leaf().size == 12 and jotted.leaf_count() == 1
}
