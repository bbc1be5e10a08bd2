import ../tests/grounds { Ground }

// Takes a digit for each elevation, and draws the ways as arrows.
fn arrows(rows: [Str]) -> List<Text> {
  forest = Ground.drawn(rows).forest()
  symbols = [["↖", "↑", "↗"], ["←", "o", "→"], ["↙", "↓", "↘"]]
  List.filled_by(forest.height, y => {
    var line = ""
    for x in 0..forest.width {
      next = forest.step(Cell { x, y })
      line.add(symbols[next.y - y + 1][next.x - x + 1])
    }

    line
  })
}

test "a shelf is crossed toward its nearest way down" {
  expect arrows(["15555550"]) == ["o←←←→→→o"]
}

test "a tie between two ways down is settled by preference, and not by which was found first" {
  expect arrows(["1555551"]) == ["o←←→→→o"]
  expect arrows(["155555551"]) == ["o←←←→→→→o"]
}

test "a flat is left by a level cell, even if a higher one beside it has a way down" {
  expect arrows(["0955554"]) == ["o←→→→→o"]
}

test "a flat is followed around a wall" {
  expect arrows(["5555", "9995", "0555"]) == ["→→↘↓", "↓↙↑↙", "o←←←"]
}

test "a closed flat on the map's edge gathers at its first cell there" {
  expect arrows(["000", "000", "000"]) == ["o←←", "↑↖←", "↑↑↖"]
  expect arrows(["11911"]) == ["o←→o←"]
  expect arrows(["7"]) == ["o"]
  expect arrows(["999", "911", "999"]) == ["↘↓↓", "→→o", "↗↑↑"]
}

test "a closed flat that's inland gathers at its first cell" {
  expect arrows(["9999", "9119", "9999"]) == ["↘↓↓↙", "→o←←", "↗↑↑↖"]
}
