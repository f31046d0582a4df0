import ./written { Written }

fn sizes(take pairs: List<(Text, Size)>) -> Sizes { Map.of_pairs(pairs) }

fn files(pairs: [(Text, Size)]) -> Files {
  Map.of(pairs, ((path, size)) => (path, Written { size }))
}

test "a grown file is cut, a new one is removed, and the rest are left" {
  expect plan(files([("same", 5), ("grown", 5)]), sizes([("new", 0), ("grown", 9), ("same", 5)]))
    == Plan { cuts: [("grown", 5)], removals: ["new"] }
}

test "a short or missing file is refused" {
  expect plan(files([("a", 5)]), sizes([("a", 4)])) fails :short_file("a", 4, 5)
  expect plan(files([("a", 5)]), sizes([("b", 5)])) fails :missing_file("a")
}
