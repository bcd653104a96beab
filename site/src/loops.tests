import ./samples { order_of }

test "links are grouped just when a loop runs through both, even if two loops share a point" {
  links = order_of(["AB 9 .1", "BC 9 .1", "CD 9 .1", "AC 18 .1", "DC 9 .1", "DE 9 .1"], []).links()
  expect groups_of(links).sorted() == [[0, 1, 3], [2, 4], [5]]
  expect has_lone_chains(links[..3]) and not has_lone_chains(links[..4])
}
