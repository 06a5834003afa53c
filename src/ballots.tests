import ./election { Mistake }

fn sample_roll() -> Roll { Roll.new(["Ann", "Ann Lee", "Zoë"]) }

fn batch_of(roll: Roll, lines: [u8]) -> Batch {
  var clerk = Clerk.new(roll)
  clerk.add_lines(roll, lines)
  clerk.finish()
}

// Each line is a batch.
fn box_of(lines: [Str]) -> BallotBox {
  roll = sample_roll()
  var box = BallotBox.new(roll)
  for line in lines { box.add(batch_of(roll, "{line}\n")) }
  box
}

test "spaces around a name and skipped ranks make no difference" {
  box = box_of(["Ann Lee > Zoë", "Ann Lee>Zoë", "\tAnn Lee  >  Zoë ", "> Ann Lee > > Zoë >"])
  var piles = copy box.piles
  expect piles.size == 1 and piles.first_preferences() == [0, 4, 0]
  expect piles.strike(1).received == [0, 0, 4]
  expect piles.strike(2).exhausted == 4
}

test "invalid ballots are set aside, and counted by their first flaw" {
  box = box_of(["Ann", "", "Ann > Zoë > Ann", " > ", "Zoë > Ann = Ann Lee > Zoë", "Zoë > Ann"])
  expect box.cast == 6 and box.piles.added == 2
  expect box.rejected[:blank] == Rejected { ballots: 2, first_line: 2 }
  expect box.rejected[:repeated] == Rejected { ballots: 1, first_line: 3 }
  expect box.rejected[:equal_ranks] == Rejected { ballots: 1, first_line: 5 }
}

test "an unknown name stops the count, even on an invalid ballot" {
  expect box_of(["Ann", each("ann", "Zoë > ann", "Zoë > Zoë > ann", "Zoë = ann")]) fails Mistake {
    line: some(2),
    message: `"ann" isn't a candidate`,
  }
}

type Token = ann | lee | zoe | space | then | equal | byte(u8)

test "any line is valid, rejected or a mistake" (lines: List<List<Token>>) {
  roll = sample_roll()
  var box = box_of([])
  for tokens in lines {
    var line = List<u8>()
    for token in tokens {
      match token {
        :ann => line.extend("Ann")
        :lee => line.extend(" Lee")
        :zoe => line.extend("Zoë")
        :space => line.push(' ')
        :then => line.push('>')
        :equal => line.push('=')
        :byte(byte) => line.push(byte)
      }
    }

    var clerk = Clerk.new(roll)
    clerk.add_line(roll, line)
    box.add(clerk.finish()) catch e {
      expect e.line == box.cast + 1
      return
    }

    expect box.piles.added + box.rejected.values().sum(each => each.ballots) == box.cast
  }
}
