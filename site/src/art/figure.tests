const cart = "cart\n  box red 0 2  10 4\n  wheels black 1  2 1  8 1\n"

test "a figure is read the right way up, and can be fitted to a frame" {
  figure = parse(cart)["cart"].fitted(rect(100, 0, 20, 12))
  expect figure.parts.map(part => part.role) == [:body, :wheel, :wheel]
  expect Rect.around(figure.parts[0].points) == rect(100, 0, 20, 8)
}

test "a new colour goes on the body, and not on the wheels" {
  var figure = copy parse(cart)["cart"]
  figure.recolour(:blue)
  expect figure.parts.map(part => part.colour) == [:blue, :black, :black]
}

test "a mistake in a sketchbook is reported" {
  text = each("  box red 1 2 3", "  box puce 1 2 3 4", "  line red 1 2 3", "  squiggle red 1 2")
  expect parse("cart\n{text}") fails BadLine { .. }
}
