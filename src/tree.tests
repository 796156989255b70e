import io
import system { FakeDisk }

with Fs, Disk, FileInfo, FileControl = FakeDisk.new()

data Tree { root: Link? = none, space: pages.Space = pages.Space {} }

fn Tree.merged(self, edits: Map<Text, Text?>) -> Tree {
  var draft = Draft(io.open_to_write("tree"), @space)
  batch = edits.map((key, value) => Edit { key, value }).sorted_by(change => change.key[..])
  root = merge(edit draft, @root, batch)
  Tree { root, space: draft.finish() }
}

fn Tree.rows(self) -> List<Row> {
  var cursor = Cursor("tree", @root), rows = List<Row>()
  while cursor.next_row() is some(row) { rows.push(row) }
  rows
}

// Long keys make a deep tree out of a few rows, and the longest need several pages.
table Length | size: Int {
  short      | 0
  medium     | 900
  long       | 5000
}

type Few = u8 where it < 24
data Step { key: Few, value: Length?, ends_batch: Bool }

fn key_for(number: Int) -> Text { "{number}" + "k".repeat(Length.all[number % 3].size) }

test "a tree matches a map, and the tree before it stays whole" (steps: List<Step>) {
  var tree = Tree {}, model = Map<Text, Text>(), edits = Map<Text, Text?>()
  for at, step in steps {
    key = key_for(step.key)
    edits[key] = step.value.map(length => "{at}" + "v".repeat(length.size))
    if edits[key] is some(value) { model[key] = value } else { _ = model.swap_remove(key) }
    if not step.ends_batch and at < steps.size - 1 { continue }

    rows_before = tree.rows()
    next = tree.merged(edits)
    expect tree.rows() == rows_before
    tree = next
    edits.clear()
    expect tree.rows() == model.keys().sorted().map(each => Row { key: each, value: model[each] })
  }

  var cache = Cache()
  for number in 0..24 {
    expect find("tree", tree.root, key_for(number), edit cache) == model.get(key_for(number))
  }
}

fn all_set_to(value: Text?) -> Map<Text, Text?> {
  Map.of(List.filled_by(60, n => n), n => (key_for(n), copy value))
}

test "pages are used again" {
  var tree = Tree {}.merged(all_set_to("first"))
  one_version = tree.space.page_count
  for round in 0..20 {
    tree = tree.merged(all_set_to(if round % 3 == 1 { none } else { "round {round}" }))
  }

  expect tree.root is none
  expect tree.space.page_count <= 2 * one_version + 2
}

test "a damaged page is noticed" {
  tree = Tree {}.merged(all_set_to("value"))
  page = each(2..tree.space.page_count)
  Fs.files["tree"][page * pages.page_size + 9] ^= 1
  expect tree.rows() fails pages.Damaged {}
}

// Returns how many nodes it takes to reach each leaf.
fn leaf_depths(link: Link) -> List<Int> {
  :branch(children) = read_node("tree", link) else return [1]
  children.flat_map(child => leaf_depths(child.link)).map(depth => depth + 1)
}

fn Tree.depths(self) -> List<Int> {
  if @root is some(link) { leaf_depths(link) } else { [] }
}

test "long keys that are added in order don't make a chain" {
  var tree = Tree {}
  for number in 0..64 {
    tree = tree.merged(Map.of_pairs([(number.zero_pad(2100), some("value"))]))
  }

  expect tree.depths().max() is some(deepest) and deepest <= 7
}

test "the tree stays balanced and shallow, whatever is added and deleted" (steps: List<Step>) {
  var tree = Tree {}
  for at, step in steps {
    value = step.value.map(length => "v".repeat(length.size))
    tree = tree.merged(Map.of_pairs([(step.key.zero_pad(2100), value)]))

    // Each level takes twice as many changes to reach as the one before.
    depths = tree.depths()
    expect depths.min() == depths.max()
    if depths.max() is some(deepest) { expect 1 << (deepest - 1) <= at + 1 }
  }
}
