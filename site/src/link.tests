import ./layout { drawn_layout, layout_of }

test "a link spells out each step, and then the bottom" {
  steps: List<Step> = [Step { rise: 14, tread: 28, clutter: :books }, Step { rise: 28, tread: 22 }]
  expect write(layout_of(steps, 15, 60)) == "stairs=14.28.books-28.22-15.60"
}

test "every layout comes back from its link, and from no part of it" (seed: u64) {
  layout = drawn_layout(seed)
  text = write(layout)
  expect read(text) == layout
  for size in 0..text.size { expect read(text.first_bytes(size)) is none }
}

test "a link that breaks a limit, or can't be read, isn't a layout" {
  expect read("stairs=20.24-20.24-20.44") is not none
  text = each(
    "13.24-20.24-20.44",
    "29.24-20.24-20.44",
    "20.21-20.24-20.44",
    "20.24-20.29-20.44",
    "20.24-20.24-13.44",
    "20.24-20.24-29.44",
    "20.24-20.24-20.29",
    "20.24-20.24-20.61",
    "20.24-20.44",
    "{"20.24-".repeat(13)}20.44",
    "20.24.cat-20.24-20.44",
    "20.24.-20.24-20.44",
    "20.24.book.book-20.24-20.44",
    "20.24-20.24-20.44.book",
    "20.24--20.24-20.44",
    "20.5.24-20.24-20.44",
    "20.24-20.24-20.99999999999999999999",
    "nonsense",
    "",
  )
  expect read("stairs={text}") is none
}
