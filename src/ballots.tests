import ./election { Mistake }

fn box_of(lines: [Str]) -> BallotBox {
  var box = BallotBox.new(["Ann", "Ann Lee", "Zoë"])
  for line in lines { box.add(line) }
  box
}

test "spaces around a name and skipped ranks make no difference" {
  box = box_of(["Ann Lee > Zoë", "Ann Lee>Zoë", "\tAnn Lee  >  Zoë ", "> Ann Lee > > Zoë >"])
  expect box.preferences == [1, 2]
  expect box.piles.size == 1 and box.piles.first_preferences() == [0, 4, 0]
}

test "invalid ballots are set aside, and counted by their first flaw" {
  box = box_of(["Ann", "", "Ann > Zoë > Ann", " > ", "Zoë > Ann = Ann Lee > Zoë", "Zoë > Ann"])
  expect box.cast == 6 and box.piles.added == 2
  expect box.rejected[:blank] == Rejected { ballots: 2, first_line: 2 }
  expect box.rejected[:repeated] == Rejected { ballots: 1, first_line: 3 }
  expect box.rejected[:equal_ranks] == Rejected { ballots: 1, first_line: 5 }
}

test "an unknown name stops the count, even on an invalid ballot" {
  expect box_of(["Ann", each("ann", "Zoë > ann", "Zoë > Zoë > ann", "Zoë = ann")]) fails Mistake {
    line: some(2),
    message: `"ann" isn't a candidate`,
  }
}

type Token = ann | lee | zoe | space | then | equal | byte(u8)

test "any line is valid, rejected or a mistake" (lines: List<List<Token>>) {
  var box = box_of([])
  for tokens in lines {
    var line = List<u8>()
    for token in tokens {
      match token {
        :ann => line.extend("Ann")
        :lee => line.extend(" Lee")
        :zoe => line.extend("Zoë")
        :space => line.push(' ')
        :then => line.push('>')
        :equal => line.push('=')
        :byte(byte) => line.push(byte)
      }
    }

    box.add(line) catch e {
      expect e.line == box.cast
      return
    }

    expect box.piles.added + box.rejected.values().sum(each => each.ballots) == box.cast
  }
}
