fn places_for(depths: [Size]) -> List<Place> {
  var outline = Outline.new()
  depths.map(depth => outline.add_heading(:depth(depth), none))
}

test "numbers nest, and restart under each parent" {
  expect places_for([1, 2, 2, 3, 1, 2])
    == [[0, 1], [0, 1, 1], [0, 1, 2], [0, 1, 2, 1], [0, 2], [0, 2, 1]]
}

test "numbers restart in each appendix" {
  expect places_for([1, 1, 0, 1, 2, 0, 1]) == [[0, 1], [0, 2], [1], [1, 1], [1, 1, 1], [2], [2, 1]]
}

test "a skipped level is noticed, and numbered 0" {
  expect not Outline.new().would_skip(:depth(1))
  expect Outline.new().would_skip(:depth(2))
  expect places_for([1, 3, 3, 2]) == [[0, 1], [0, 1, 0, 1], [0, 1, 0, 2], [0, 1, 1]]
}

test "a label stays with its first heading" {
  var outline = Outline.new()
  first = outline.add_heading(:depth(1), "fees")
  _ = outline.add_heading(:depth(1), "fees")
  expect outline.places.get("fees") == first
}

test "an address is the place of an item or a subitem, taken apart" {
  var outline = Outline.new()
  clause = outline.add_heading(:depth(1), none)
  item = outline.add_heading(:item, none)
  subitem = outline.add_heading(:subitem, none)
  expect address_of(clause) == Address { heading: clause, item: none, subitem: none }
  expect address_of(item) == Address { heading: clause, item: 1, subitem: none }
  expect address_of(subitem) == Address { heading: clause, item: 1, subitem: 1 }
  expect outline.address() == address_of(subitem)
  expect outline.address().item_place(1) == item
}
