// What the watch holds of one other radio: whether it's here, whether it's overdue, and its part of
// the log. Times are the run's, and silences are timed by the watch's clock.
//
// Whatever drives it goes in order of time. At one instant, the watch goes off or on first, and
// then come hearings, due times and the roll.
import ./clock
import ./crystal { Crystal }
import ./scenario { Drift }

pub type Status = here | nearby | gone | unknown

pub type Change = here | back | lost | overdue
pub data LogEntry { time: Duration, change: Change }

pub data Answer { status: Status, last_heard: Duration?, is_overdue: Bool }

pub type Contact {
  silence: Duration,
  crystal: Crystal,              // the watch's clock, since it last started
  checked: Duration = -1us,      // a silence that ran out by this time has been logged
  last_heard: Duration? = none,  // by the watch itself
  news: Duration? = none,        // when anybody last heard it, on the watch's clock
  is_here: Bool = false,
  is_overdue: Bool = false,
  pub readonly log: List<LogEntry> = [],
  logged_before_off: Size = 0,  // how many entries are from before the watch last went off
} where silence > 0s
  // Replaying the log gives who's here and who's overdue.
  claim @is_here == leaves_here(@log, @logged_before_off) and @is_overdue == leaves_overdue(@log)
  claim @logged_before_off <= @log.size
  claim every method except [switch_off] { @logged_before_off == old @logged_before_off }
  claim not (@is_here and @is_overdue)

  // A radio is here from when the watch hears it until its silence runs out.
  claim @is_here == @was_heard_within_silence(@checked)
  claim if @last_heard is some(heard) { @crystal.switched_on <= heard and heard - 1us <= @checked }

  // Only hearing a radio can make it here, or end its being overdue. News does neither.
  claim every method except [hear, switch_off] { @last_heard == old @last_heard }
  claim every method except [hear, judge] { @is_overdue == old @is_overdue }
  claim every method {
    @silence == old @silence and @crystal.drift == old @crystal.drift
  }

// After the watch goes off, nobody is here until the log says so again.
spec fn leaves_here(log: [LogEntry], before_off: Size) -> Bool {
  log.size > before_off and log.last()?.change is some(:here | :back)
}

spec fn leaves_overdue(log: [LogEntry]) -> Bool {
  last = log.last() else return false
  match last.change {
    :overdue => true
    :back => false
    :here | :lost => leaves_overdue(log[..log.size - 1])
  }
}

spec fn Contact.was_heard_within_silence(self, time: Duration) -> Bool {
  @last_heard is some(heard) and @crystal.shows(time) - @crystal.shows(heard) < @silence
}

// Whether the first new entry in the log is `lost` exactly when a silence ran out by `time`.
spec fn Contact.logs_any_loss(self, before: Contact, time: Duration) -> Bool {
  (@log.get(before.log.size)?.change is some(:lost))
    == (before.is_here and not before.was_heard_within_silence(time))
}

pub fn Contact.new(silence: Duration, drift: Drift) -> Contact {
  require silence > 0s
  claim result.silence == silence and result.crystal.drift == drift
  claim result.last_heard is none and result.log.is_empty()

  Contact { silence, crystal: Crystal { switched_on: 0s, drift } }
}

// Whether the watch's clock showed `reading` less than a silence before `time`.
fn Contact.is_recent(self, reading: Duration, time: Duration) -> Bool {
  @crystal.shows(time) - reading < @silence
}

// Logs the radio as lost if its silence has run out by `time`.
fn Contact.check_silence(edit self, time: Duration) {
  require time >= @checked
  claim @checked == time and @last_heard == old @last_heard and @is_overdue == old @is_overdue

  // A radio that's lost is logged at the very microsecond that its silence ran out.
  spec is_in_run = 0s <= (old @crystal).switched_on <= time <= clock.longest_exact_time
  claim if is_in_run and old @is_here and not @is_here {
    @log.last() is some(entry)
      and entry.change == :lost
      and @was_heard_within_silence(entry.time - 1us)
      and not @was_heard_within_silence(entry.time)
  }

  proof crystal.never_runs_back(@crystal, @checked, time)
  if @is_here and @last_heard is some(heard) and not @is_recent(@crystal.shows(heard), time) {
    deadline = @crystal.shows(heard) + @silence
    proof if is_in_run { crystal.reaches_first(@crystal, deadline, time) }
    @log.push(LogEntry { time: @crystal.reaches(deadline), change: :lost })
    @is_here = false
  }

  @checked = time
}

// The watch itself hears the radio. That's in time to stop a silence that would run out just then.
pub fn Contact.hear(edit self, time: Duration) {
  require time > @checked, time >= @crystal.switched_on
  claim @last_heard == time and not @is_overdue
  claim @logs_any_loss(old self, time - 1us)

  @check_silence(time - 1us)
  if not @is_here {
    @log.push(LogEntry { time, change: if @is_overdue { :back } else { :here } })
  }

  @last_heard = time
  @is_here = true
  @is_overdue = false
}

// The watch's newest news is that somebody heard the radio when the watch's clock showed `reading`.
pub fn Contact.learn(edit self, reading: Duration) { @news = reading }

// The radio should be back by `time`.
pub fn Contact.judge(edit self, time: Duration) {
  require time >= @checked
  claim @is_overdue == (old @is_overdue or not @was_heard_within_silence(time))
  claim @logs_any_loss(old self, time)

  @check_silence(time)
  if @is_here or @is_overdue { return }
  @log.push(LogEntry { time, change: :overdue })
  @is_overdue = true
}

// The watch goes off, too soon for a silence that would run out just then. It forgets everything
// but that the radio is overdue.
pub fn Contact.switch_off(edit self, time: Duration) {
  require time > @checked
  claim @last_heard is none and @news is none and @logged_before_off == @log.size
  claim @logs_any_loss(old self, time - 1us)

  @check_silence(time - 1us)
  @logged_before_off = @log.size
  @is_here = false
  @last_heard = none
  @news = none
}

// The watch comes on, and its clock starts again.
pub fn Contact.switch_on(edit self, time: Duration) {
  require @last_heard is none
  claim @crystal.switched_on == time

  @crystal.switched_on = time
}

// The radio's line in a roll that's taken at `time`.
pub fn Contact.answer(edit self, time: Duration) -> Answer {
  require time >= @checked
  claim (result.status == :here) == @was_heard_within_silence(time)
  claim result.last_heard == @last_heard
  claim @logs_any_loss(old self, time)

  // The roll agrees with the log.
  claim (result.status == :here) == leaves_here(@log, @logged_before_off)
  claim result.is_overdue == leaves_overdue(@log)

  @check_silence(time)
  status: Status = match @news {
    _ if @is_here => :here
    some(reading) => if @is_recent(reading, time) { :nearby } else { :gone }
    none => :unknown
  }

  Answer { status, last_heard: @last_heard, is_overdue: @is_overdue }
}
