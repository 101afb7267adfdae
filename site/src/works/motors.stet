// Starting and holding a machine, and stopping it for a wait or a choice.
part of works

// A machine waits this long for a player who's weighing up a choice.
pub const linger_time = 3s

// A running machine that one tab doesn't press while its player makes a choice. This is never
// saved, so the machine is still running for any other tab, and for the next page to open.
pub data Pause { id: Size, due: Moment }

pub fn Works.start(edit self, id: Size, now: Moment) {
  claim @drives[id].motor is :running(_) and leaves_other_drives(old self, self, id)

  @drives[id].set_motor(:running(now + @mint.workshop.beat()), @mint.workshop, now)
}

pub fn Works.hold(edit self, id: Size, now: Moment) {
  claim @drives[id].motor == :held and leaves_other_drives(old self, self, id)

  @drives[id].set_motor(:held, @mint.workshop, now)
}

pub fn Works.hold_for_run(edit self, id: Size, now: Moment) {
  claim @drives[id].motor is not :running(_) and leaves_other_drives(old self, self, id)

  if @drives[id].motor != :held { @drives[id].set_motor(:held_for_run, @mint.workshop, now) }
}

pub fn Works.set_foreman(edit self, id: Size, is_on: Bool) {
  claim @drives[id] == Drive { ..old @drives[id], uses_foreman: is_on }
  claim leaves_other_drives(old self, self, id)

  @drives[id].uses_foreman = is_on
}

// Puts off a running machine's next press.
pub fn Works.linger(edit self, id: Size, now: Moment) {
  // However far behind it is, it has no press due for the next three seconds.
  claim if @drives[id].motor is :running(due) { due >= now + 3s }
  claim leaves_other_drives(old self, self, id)

  if @drives[id].motor is :running(due) and due < now + linger_time {
    @drives[id].set_motor(:running(now + linger_time), @mint.workshop, now)
  }
}

// Makes a wait longer. Unlike `linger`, it doesn't store the beats that the machine has missed,
// since it was waiting then too.
pub fn Works.put_off(edit self, id: Size, until: Moment) {
  claim if old @drives[id].motor is :running(was) {
    @drives[id].motor is :running(due) and due >= until and (due == until or due == was)
  } else {
    @drives[id].motor == old @drives[id].motor
  }

  claim @drives[id].stored == old @drives[id].stored and leaves_other_drives(old self, self, id)

  if @drives[id].motor is :running(due) and due < until { @drives[id].motor = :running(until) }
}

// Counts a running machine's beats from now, and stores any presses that it's owed.
pub fn Works.pause(edit self, id: Size, now: Moment) {
  claim if @drives[id].motor is :running(due) { due == now + @mint.workshop.beat() }
  claim @drives[id].stored >= min(old @drives[id].stored, @mint.workshop.press_capacity())
  claim leaves_other_drives(old self, self, id)

  if @drives[id].motor is :running(_) { @start(id, now) }
}

// A pause lapses once anything, in any tab, has pressed its machine or set its motor.
pub fn Works.is_paused(self, pause: Pause) -> Bool {
  @drives[pause.id].motor == :running(pause.due)
}

// The machine presses a beat from now, or at `earliest` if that's later. It doesn't make up the
// beats that the choice took.
pub fn Works.resume(edit self, pause: Pause, now: Moment, earliest: Moment) {
  claim if (old self).is_paused(pause) {
    @drives[pause.id] == Drive {
      ..old @drives[pause.id],
      motor: :running(max(now + @mint.workshop.beat(), earliest)),
    }
  } else {
    identical(self, old self)
  }

  claim leaves_other_drives(old self, self, pause.id)

  if @is_paused(pause) {
    @drives[pause.id].motor = :running(max(now + @mint.workshop.beat(), earliest))
  }
}
