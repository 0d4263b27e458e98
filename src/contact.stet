// What the watch holds of one other radio: whether it's here, whether it's overdue, and its part of
// the log. Times are the run's, and silences are timed by the watch's clock.
//
// Whatever drives it goes in order of time. At one instant, the watch goes off or on first, and
// then come hearings, due times and the roll.
import ./crystal { Crystal }
import ./scenario { Drift }

pub type Status = here | nearby | gone | unknown

// `on` and `off` are the watch's own.
pub type Event = here | back | lost | overdue | on | off
pub data Entry { time: Duration, event: Event }

pub data Answer { status: Status, last_heard: Duration?, is_overdue: Bool }

pub type Contact {
  silence: Duration,
  crystal: Crystal,              // the watch's clock, since it last started
  checked: Duration = -1us,      // a silence that ran out by this time has been logged
  last_heard: Duration? = none,  // by the watch itself
  news: Duration? = none,        // when anybody last heard it, on the watch's clock
  is_here: Bool = false,
  is_overdue: Bool = false,
  pub readonly log: List<Entry> = [],
} where silence > 0s

pub fn Contact.new(silence: Duration, drift: Drift) -> Contact {
  require silence > 0s

  Contact { silence, crystal: Crystal { switched_on: 0s, drift } }
}

// Whether the watch's clock showed `reading` less than a silence before `time`.
fn Contact.is_recent(self, reading: Duration, time: Duration) -> Bool {
  @crystal.shows(time) - reading < @silence
}

// Logs the radio as lost if its silence has run out by `time`.
fn Contact.check_silence(edit self, time: Duration) {
  require time >= @checked

  if @is_here and @last_heard is some(heard) and not @is_recent(@crystal.shows(heard), time) {
    @log.push(Entry { time: @crystal.reaches(@crystal.shows(heard) + @silence), event: :lost })
    @is_here = false
  }

  @checked = time
}

// The watch itself hears the radio. That's in time to stop a silence that would run out just then.
pub fn Contact.hear(edit self, time: Duration) {
  require time > @checked

  @check_silence(time - 1us)
  if not @is_here {
    @log.push(Entry { time, event: if @is_overdue { :back } else { :here } })
  }

  @last_heard = time
  @is_here = true
  @is_overdue = false
}

// The watch's newest news is that somebody heard the radio when the watch's clock showed `reading`.
pub fn Contact.learn(edit self, reading: Duration) { @news = reading }

// The radio should be back by `time`.
pub fn Contact.judge(edit self, time: Duration) {
  require time >= @checked

  @check_silence(time)
  if @is_here or @is_overdue { return }
  @log.push(Entry { time, event: :overdue })
  @is_overdue = true
}

// The watch goes off, too soon for a silence that would run out just then. It forgets everything
// but that the radio is overdue.
pub fn Contact.switch_off(edit self, time: Duration) {
  require time > @checked

  @check_silence(time - 1us)
  @log.push(Entry { time, event: :off })
  @is_here = false
  @last_heard = none
  @news = none
}

// The watch comes on, and its clock starts again.
pub fn Contact.switch_on(edit self, time: Duration) {
  require @last_heard is none

  @crystal.switched_on = time
}

// The radio's line in a roll that's taken at `time`.
pub fn Contact.answer(edit self, time: Duration) -> Answer {
  require time >= @checked

  @check_silence(time)
  status: Status = match @news {
    _ if @is_here => :here
    some(reading) => if @is_recent(reading, time) { :nearby } else { :gone }
    none => :unknown
  }

  Answer { status, last_heard: @last_heard, is_overdue: @is_overdue }
}
