// A radio that the watch heard at 1 m, with a silence of 10 m.
fn heard_once(drift: Drift = 0) -> Contact {
  var contact = Contact(10m, drift)
  contact.hear(1m)
  contact.learn(contact.crystal.shows(1m))
  contact
}

fn Contact.changes(self) -> List<(Duration, Change)> {
  @log.map(entry => (entry.time, entry.change))
}

test "a radio is here until a silence has passed on the watch's clock" {
  (drift, end) = each((0, 11m), (250_000, 9m), (-500_000, 21m))
  var contact = heard_once(drift)
  expect contact.answer(end - 1us) == Answer { status: :here, last_heard: 1m, is_overdue: false }
  expect contact.answer(end) == Answer { status: :gone, last_heard: 1m, is_overdue: false }
  expect contact.changes() == [(1m, :here), (end, :lost)]
}

test "a hearing comes before a silence that runs out at the same instant" {
  var contact = heard_once()
  contact.hear(11m)
  contact.hear(21m + 1us)
  expect contact.changes() == [(1m, :here), (21m, :lost), (21m + 1us, :here)]
}

test "going off loses nobody, even at the instant that a silence runs out" {
  var contact = heard_once()
  contact.switch_off(11m)
  expect contact.answer(11m) == Answer { status: :unknown, last_heard: none, is_overdue: false }
  expect contact.changes() == [(1m, :here)] and contact.logged_before_off == 1
}

test "a silence that ran out before the watch went off is still logged" {
  var contact = heard_once()
  contact.switch_off(11m + 1us)
  expect contact.changes() == [(1m, :here), (11m, :lost)] and contact.logged_before_off == 2
}

test "a silence runs out before a due time at the same instant, and overdue is logged once" {
  var contact = heard_once()
  for due in [11m - 1us, 11m, 11m, 12m] { contact.judge(due) }
  expect contact.changes() == [(1m, :here), (11m, :lost), (11m, :overdue)]
}

test "news makes a radio nearby for a silence from the hearing, and leaves it overdue" {
  var contact = Contact(10m, 0)
  contact.judge(10m)
  contact.learn(8m)
  expect contact.answer(18m - 1us) == Answer { status: :nearby, last_heard: none, is_overdue: true }
  expect contact.answer(18m) == Answer { status: :gone, last_heard: none, is_overdue: true }
}

test "a radio stays overdue over a restart, until the watch hears it" {
  var contact = Contact(10m, 0)
  contact.judge(10m)
  contact.switch_off(20m)
  contact.switch_on(25m)
  expect contact.answer(25m).is_overdue
  contact.hear(30m)
  expect contact.answer(30m) == Answer { status: :here, last_heard: 30m, is_overdue: false }
  expect contact.changes() == [(10m, :overdue), (30m, :back)] and contact.logged_before_off == 1
}

test "the longest silence on the slowest clock never runs out" {
  century = 24h * 365 * 100
  var contact = Contact(century, -999_999)
  contact.hear(1m)
  expect contact.answer(century).status == :here
}
