// The player's latest changes to a game. Windows share a save with no lock on it, and this is how
// one tells that the save has missed a change.
import ./count { Count }

// More changes than another window could make before this one has heard of the first.
const trail_length = 32

// Changes are counted from 0. Two windows may each make one with the same number.
pub data Mark { number: Count, made_at: Moment }

// `count` is the number of the next change.
pub data Trail { count: Count, latest: List<Mark> = [] }

pub fn Trail.add(edit self, now: Moment) -> Mark {
  claim @count == old @count + 1 and not @has_lost(result)

  // A later change neither makes an earlier one look lost, nor stands in for one that is.
  claim every mark: Mark {
    if mark != result and not @is_too_old(mark) { @has_lost(mark) == (old self).has_lost(mark) }
  }

  mark = Mark { number: @count, made_at: now }
  @count += 1
  @latest = @latest.filter(other => not @is_too_old(other)) + [mark]
  mark
}

pub fn Trail.is_too_old(self, mark: Mark) -> Bool { mark.number < @count - trail_length }

pub fn Trail.has_lost(self, mark: Mark) -> Bool { not @is_too_old(mark) and not @latest.has(mark) }
