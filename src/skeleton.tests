test "nodes hang from the root, however the links are written" {
  skeleton = Skeleton.new(5, 2, [(4, 3), (0, 1), (2, 1), (3, 1)])
  expect skeleton.parents == [some(1), some(2), none, some(1), some(3)]
  expect skeleton.order == [2, 1, 0, 3, 4] and skeleton.closures().is_empty()
}

test "the link that's left over closes a ring" {
  expect Skeleton.new(4, 0, [(0, 1), (1, 2), (2, 3), (3, 0)]).closures() == [(2, 3)]
}

test "closing a ring doesn't give a node a nearer parent" {
  skeleton = Skeleton.new(4, 0, [(0, 1), (1, 2), (2, 3)], closures: [(3, 0), (2, 1)])
  expect skeleton.parents[3] == 2 and skeleton.closures() == [(3, 0)]
}

expect Skeleton.new(2, 0, [(0, 1), (1, 0), (0, 1)]).links == [(0, 1)]
expect Skeleton.new(1, 0, []).order == [0]
expect Skeleton.new(0, 0, []) fails :no_such_node(0)
expect Skeleton.new(2, -1, [(0, 1)]) fails :no_such_node(-1)
expect Skeleton.new(2, 0, [(0, 2)]) fails :no_such_node(2)
expect Skeleton.new(2, 0, [(-1, 0)]) fails :no_such_node(-1)
expect Skeleton.new(2, 0, [(0, 1), (1, 1)]) fails :linked_to_itself(1)
expect Skeleton.new(4, 0, [(0, 1), (2, 3)]) fails :not_connected(2)
