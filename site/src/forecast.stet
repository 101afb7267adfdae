// Looks a few presses ahead of a balance.
import ./number { Number }
import ./sum { add_reversal }

// A balance, and the columns that will carry when it's pressed.
pub data Stage { balance: Number, carries: List<Bool> }

// Nobody knows whether a number such as 196 ever becomes a palindrome, so there's no case for
// "never". A forecast that finds nothing can only say how far it looked.
pub type Verdict = palindrome_in(presses: Int) | none_within(presses: Int)

// `stages[n]` is where the balance will be after n presses.
pub data Forecast { stages: List<Stage>, verdict: Verdict }

pub fn Stage.of(take balance: Number) -> Stage {
  Stage { carries: add_reversal(balance).carries, balance }
}

pub fn Stage.carry_count(self) -> Size { @carries.count(carries => carries) }

pub fn look_ahead(balance: Number, range: Size) -> Forecast {
  spec stages = result.stages
  spec last = stages.size - 1

  // The stages start from this balance, and each is one press on from the one before.
  claim 0 <= last <= range and stages[0].balance == balance
  claim every n in 0..last {
    stages[n + 1].balance == add_reversal(stages[n].balance).total
  }

  claim every stage in stages { stage.carries == add_reversal(stage.balance).carries }

  // No palindrome is passed over, and the forecast only stops short because it has found one.
  claim every n in 0..last { not stages[n].balance.is_palindrome() }
  claim match result.verdict {
    :palindrome_in(presses) => presses == last and stages[last].balance.is_palindrome()
    :none_within(presses) =>
      presses == range and last == range and not stages[last].balance.is_palindrome()
  }

  var found = List<Stage>(), next = balance
  for presses in 0..=range {
    sum = add_reversal(next)
    is_palindrome = next.is_palindrome()
    found.push(Stage { balance: next, carries: sum.carries })
    if is_palindrome {
      return Forecast { stages: found, verdict: :palindrome_in(presses) }
    }

    next = sum.total
  }

  Forecast { stages: found, verdict: :none_within(range) }
}
