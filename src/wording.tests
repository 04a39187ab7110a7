import ./helpers { book_of, challenge, confirm, hold, release }

test "a commitment isn't said to be challenging for days that it has already lost or won" {
  book = book_of([
    hold("a", "A", [1, 2, 3]),
    hold("both", "A B", [1, 2, 3]),
    hold("c", "B", [1, 2, 3]),
    challenge("c"),
    confirm("both"),
    confirm("a", [1]),
    release("a", [2]),
  ])
  expect challenge_line(book.challenges[1])
    == "both is challenging for 2027-03-03, and has committed to any day that it wins"
}
