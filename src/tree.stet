// A copy-on-write B+ tree of rows, in order of their keys. It's changed by merging a sorted batch
// of edits into it, which writes new nodes and leaves the old tree whole.
import bytes { Bytes }
import io
import ./pages { Draft, Link }

pub data Row { key: Text, value: Text }

// A value of none deletes the row.
pub data Edit { key: Text, value: Text? }

data Child { first_key: Text, link: Link }
type Node = leaf(List<Row>) | branch(List<Child>)
Node is Bytes { is_saved = true }

// Nodes are packed to fit a page by these estimates. One that doesn't fit just takes more pages.
const node_room = pages.payload_size - 32
const row_overhead = 6
const child_overhead = 32

const max_cached_nodes = 1024

fn decode(encoded: [u8]) -> Node { bytes.try_decode<Node>(encoded) else fail pages.Damaged {} }

fn read_node(path: Path, link: Link) -> Node { decode(pages.read(io.open(path), link).bytes) }

// Applies edits, which are sorted and have different keys, and returns the new root.
pub fn merge(edit draft: Draft, root: Link?, edits: [Edit]) -> Link? {
  var level = if root is some(link) {
    merge_below(edit draft, link, edits)
  } else {
    write_leaves(edit draft, merge_rows([], edits))
  }

  while level.size > 1 { level = write_branches(edit draft, level) }

  // The tree only gets shallower at its root, so its leaves stay at one depth.
  var top = (try level.first()).link
  while decode(pages.read(draft.file, top).bytes) is :branch(children) and children.size == 1 {
    _ = draft.replace(top)
    top = children[0].link
  }

  top
}

// Returns the nodes that take this one's place.
fn merge_below(edit draft: Draft, link: Link, edits: [Edit]) -> List<Child> {
  match decode(draft.replace(link)) {
    :leaf(rows) => write_leaves(edit draft, merge_rows(rows, edits))
    :branch(children) => {
      var merged = List<Child>(), start = 0
      for at, child in children {
        end = if children.get(at + 1) is some(next) {
          edits.partition_point(change => change.key < next.first_key)
        } else {
          edits.size
        }

        if start == end {
          merged.push(child)
        } else {
          merged.append(merge_below(edit draft, child.link, edits[start..end]))
        }

        start = end
      }

      write_branches(edit draft, merged)
    }
  }
}

fn merge_rows(rows: [Row], edits: [Edit]) -> List<Row> {
  var merged = List<Row>(), at = 0
  for change in edits {
    while at < rows.size and rows[at].key <= change.key {
      if rows[at].key != change.key { merged.push(rows[at]) }
      at += 1
    }

    if change.value is some(value) { merged.push(Row { key: change.key, value }) }
  }

  merged.extend(rows[at..])
  merged
}

// Divides items of these sizes evenly among nodes, and returns each node's range of items. Each has
// at least `min_count`, if there are that many.
fn pack(sizes: [Int], min_count: Int) -> List<(Int, Int)> {
  total = sizes.sum()
  target = total / max(total.ceil_div(node_room), 1)
  var ranges = List<(Int, Int)>(), start = 0, used = 0
  for at, size in sizes {
    if min(at - start, sizes.size - at) >= min_count
        and (used >= target or used + size > node_room) {
      ranges.push((start, at))
      (start, used) = (at, 0)
    }

    used += size
  }

  if start < sizes.size { ranges.push((start, sizes.size)) }
  ranges
}

fn write_leaves(edit draft: Draft, rows: [Row]) -> List<Child> {
  sizes = rows.map(row => row.key.size + row.value.size + row_overhead)
  pack(sizes, min_count: 1).map(((start, end)) => {
    link = draft.write(bytes.encode(Node.leaf(copy rows[start..end])))
    Child { first_key: rows[start].key, link }
  })
}

fn write_branches(edit draft: Draft, children: [Child]) -> List<Child> {
  sizes = children.map(child => child.first_key.size + child_overhead)
  pack(sizes, min_count: 2).map(((start, end)) => {
    link = draft.write(bytes.encode(Node.branch(copy children[start..end])))
    Child { first_key: children[start].first_key, link }
  })
}

// The branches and the one leaf that were read lately, by page. It's only good for one root.
pub type Cache { nodes: Map<Int, Node> = Map(), leaf_page: Int = 0 }

pub fn Cache.new() -> Cache { Cache {} }

fn Cache.load(edit self, path: Path, link: Link) {
  if @nodes.has(link.page) { return }
  node = read_node(path, link)
  if @nodes.size >= max_cached_nodes { @nodes.clear() }
  if node is :leaf(_) { _ = @nodes.swap_remove(replace(edit @leaf_page, link.page)) }
  @nodes[link.page] = node
}

pub fn find(path: Path, root: Link?, key: Str, edit cache: Cache) -> Text? {
  var link = try root
  loop {
    cache.load(path, link)
    match cache.nodes[link.page] {
      :leaf(rows) => {
        row = try rows.get(rows.partition_point(each => each.key < key))
        return if row.key == key { copy row.value } else { none }
      }
      :branch(children) => {
        count = children.partition_point(child => child.first_key <= key)
        if count == 0 { return none }
        link = children[count - 1].link
      }
    }
  }
}

// Reads a tree's rows in order. Both of its lists are stacks, with what comes next at the end.
pub type Cursor { path: Path, links: List<Link>, rows: List<Row> = [] }

pub fn Cursor.new(path: Path, root: Link?) -> Cursor {
  Cursor { path, links: if root is some(link) { [link] } else { [] } }
}

pub fn Cursor.next_row(edit self) -> Row? {
  while @rows.is_empty() {
    match read_node(@path, try @links.pop()) {
      :leaf(rows) => @rows = rows.reversed()
      :branch(children) => for child in reverse children { @links.push(child.link) }
    }
  }

  @rows.pop()
}
