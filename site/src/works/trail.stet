// The rule for two windows, which share a save with no lock on it. A game keeps a trail of its
// player's latest changes, and that's how a window tells that the save has missed one.
part of works

// More changes than another window could make before this one has heard of the first.
const trail_length = 32

// Changes are counted from 0. Two windows may each make one with the same number.
pub data Mark { number: Count, made_at: Moment }

// `count` is the number of the next change.
pub data Trail { count: Count, latest: List<Mark> = [] }

pub fn Trail.add(edit self, now: Moment) -> Mark {
  claim @count == old @count + 1 and not @has_lost(result)

  // A later change neither makes an earlier one look lost, nor stands in for one that is.
  claim every mark: Mark {
    if mark != result and not @is_too_old(mark) { @has_lost(mark) == (old self).has_lost(mark) }
  }

  mark = Mark { number: @count, made_at: now }
  @count += 1
  @latest = @latest.filter(other => not @is_too_old(other)) + [mark]
  mark
}

pub fn Trail.is_too_old(self, mark: Mark) -> Bool { mark.number < @count - trail_length }

pub fn Trail.has_lost(self, mark: Mark) -> Bool { not @is_too_old(mark) and not @latest.has(mark) }

// Notes that the player has changed the game.
pub fn Works.mark(edit self, now: Moment) -> Mark {
  claim @trail is some(trail) and not trail.has_lost(result)
  claim if old @trail is some(was) { @trail is some(trail) and trail.count > was.count }
  claim @drives == old @drives

  var trail = @trail else Trail { count: 0 }
  mark = trail.add(now)
  @trail = trail
  mark
}

// A new game. It goes on with this one's trail, so that no window takes it for an older save.
pub fn erased(take works: Works) -> Works { Works { ..Works(), trail: works.trail } }

// The game to go on with. `spare` is the copy that the player's latest change left, and `saved` may
// have come from the clock of a window that hadn't heard of that.
pub fn newest_of(take saved: Works, spare: Works) -> Works {
  // No save from before that change takes it back, however far its machines have run.
  claim if saved.trail is some(before)
      and spare.trail is some(after)
      and before.count < after.count {
    identical(result, spare)
  }

  // Nor is any save set back that has the change, or that the page didn't write.
  claim if saved.trail == spare.trail or saved.trail is none {
    identical(result, Works { ..saved, trail: result.trail })
  }

  // What's saved from here on isn't set back by this copy either.
  claim result.trail is not none and not is_overwritten(result, spare)

  if is_overwritten(saved, spare) { return spare }
  if saved.trail is not none { return saved }
  Works { ..saved, trail: Trail { count: (spare.trail?.count else 0) + 1 } }
}

// If two windows have made a change at once, the one that wrote the copy last has its way.
pub fn is_overwritten(saved: Works, spare: Works) -> Bool {
  (saved.trail, spare.trail) is (some(one), some(other))
    and one != other
    and one.count <= other.count
}
