import ./definitions { Definitions }

fn chain_of(start: Str, text: Str, powers: [Power]) -> Chain {
  general = Definitions.read(text).general
  links = List.filled_by(powers.size, at => Link { definition: general[at], power: powers[at] })
  Chain.through(Unit.read(start), links)
}

test "the links are put in an order that follows on" {
  chain = chain_of("yd", "yd = 35 in\nyd = 3 ft\nft = 12 in", [1, -1, -1])
  expect chain.is_contradiction()
  expect chain.text() == """
        1 yard
      = 35 inch     line 1: yd = 35 in
      = 35/12 foot  line 3: ft = 12 in
      = 35/36 yard  line 2: yd = 3 ft

    """
}

test "a link may be applied several times" {
  expect chain_of("1/yd^2", "yd = 3 ft", [-2]).end().text() == "1/9 1/foot^2"
}

test "a chain proves nothing if it returns to its start, or ends at another unit" {
  expect not chain_of("yd", "yd = 3 ft\nft = 1/3 yd", [1, 1]).is_contradiction()
  expect not chain_of("yd", "yd = 3 ft", [1]).is_contradiction()
  expect not chain_of("yd", "", []).is_contradiction()
}
