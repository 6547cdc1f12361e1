import ./rules as rulebook

// A layout depends on its rule alone, so this holds on every street.
test "no standard rule fans out" {
  expect layouts(rulebook.standard()).all(layout => layout == :usual)
}

test "a rule fans out only if it's short, and crowds its own pieces or its host" {
  book = rulebook.parse("""
    arch -> tower tower
    tower -> arch arch
    arch -> tower tower
    cut spire -> chapel bell
    buttress -> gargoyle gargoyle
    nave -> tower tower
    arch -> tower tower tower tower
    """)
  expect layouts(book) == [:fanned, :usual, :fanned, :fanned, :fanned, :usual, :usual]
}
