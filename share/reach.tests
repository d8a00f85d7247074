// Draws floors 2 down to -2, with a # wherever a note from the second position on floor 0 goes.
fn picture(reach: Reach) -> List<Text> {
  origin = Place { floor: 0, position: 2 }
  var rows = List<Text>()
  for floor in reverse -2..=2 {
    var row = ""
    for position in 1..=4 {
      row += if reach.covers(origin, Place { floor, position }) { "#" } else { "." }
    }

    rows.push(row)
  }

  rows
}

expect picture(:adjoining) == ["....", ".#..", "#.#.", ".#..", "...."]
expect picture(:floor) == ["....", "....", "#.##", "....", "...."]
expect picture(:above) == [".#..", ".#..", "....", "....", "...."]
expect picture(:below) == ["....", "....", "....", ".#..", ".#.."]
expect picture(:line) == [".#..", ".#..", "....", ".#..", ".#.."]
