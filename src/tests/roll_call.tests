// What --watch prints for scenarios that are written out.
import server/scenarios { CommandResult, run_command }
import ../main { with_tool }
import ./samples { base_camp, lone_cook, small_camp, small_details, small_summary }

const day_trip = """
  run 3h
  range 300
  party camp
    radio cook budget 1% on 0s
    radio medic budget 1% drift -30 on 7s
    at 0s 0 0
  party ridge
    radio ana budget 1% drift 40 on 13s
    radio ben budget 0.5% on 29s
    at 30m 0 0
    at 1h20m 3000 0
    at 2h30m 0 0
  due ridge at 2h15m
  due ridge at 2h
  roll at 2h10m
  roll at 20m
  roll at 20m
  """

const day_trip_report = """
  LOG
  time     radio  event    in fact
  0:00:00  cook   on       -
  0:01:24  medic  here     in range
  0:01:35  ben    here     in range
  0:02:15  ana    here     in range
  0:44:10  ben    lost     out of range
  0:44:18  ana    lost     out of range
  2:00:00  ana    overdue  out of range
  2:00:00  ben    overdue  out of range
  2:23:29  ana    back     in range
  2:23:30  ben    back     in range

  ROLL
  time     radio  party  status  last heard  overdue
  0:20:00  medic  camp   here    0:19:21     -
  0:20:00  ana    ridge  here    0:18:12     -
  0:20:00  ben    ridge  here    0:19:19     -
  2:10:00  medic  camp   here    2:09:20     -
  2:10:00  ana    ridge  gone    0:34:18     yes
  2:10:00  ben    ridge  gone    0:34:10     yes
  3:00:00  medic  camp   here    2:59:02     -
  3:00:00  ana    ridge  here    2:59:22     -
  3:00:00  ben    ridge  here    2:58:17     -

  ALARMS
  alarm    raised  false
  lost          2      0
  overdue       2      0

  """

test "the watch loses a party, finds it overdue and sees it back" with scenarios {
  with_tool(() => {
    expect run_command("--watch cook", input: day_trip) == CommandResult { stdout: day_trip_report }
  })
}

const over_the_hill = """
  run 1h
  range 300
  silence 5m
  party camp
    radio cook budget 5% on 0s
    at 0s 0 0
  party hill
    radio mast budget 5% on 3s
    at 0s 250 0
  party lake
    radio ana budget 5% on 11s
    at 30m 500 0
    at 31m 2000 0
  due lake at 15m
  roll at 15m
  roll at 32m
  roll at 36m
  """

const over_the_hill_report = """
  LOG
  time     radio  event    in fact
  0:00:00  cook   on       -
  0:00:04  mast   here     in range
  0:15:00  ana    overdue  out of range

  ROLL
  time     radio  party  status  last heard  overdue
  0:15:00  mast   hill   here    0:14:40     -
  0:15:00  ana    lake   nearby  -           yes
  0:32:00  mast   hill   here    0:31:52     -
  0:32:00  ana    lake   nearby  -           yes
  0:36:00  mast   hill   here    0:35:55     -
  0:36:00  ana    lake   gone    -           yes
  1:00:00  mast   hill   here    0:59:54     -
  1:00:00  ana    lake   gone    -           yes

  ALARMS
  alarm    raised  false
  lost          0      0
  overdue       1      0

  """

const over_the_hill_unaided = """
  LOG
  time     radio  event    in fact
  0:00:00  cook   on       -
  0:00:04  mast   here     in range
  0:15:00  ana    overdue  out of range

  ROLL
  time     radio  party  status   last heard  overdue
  0:15:00  mast   hill   here     0:14:40     -
  0:15:00  ana    lake   unknown  -           yes
  0:32:00  mast   hill   here     0:31:52     -
  0:32:00  ana    lake   unknown  -           yes
  0:36:00  mast   hill   here     0:35:55     -
  0:36:00  ana    lake   unknown  -           yes
  1:00:00  mast   hill   here     0:59:54     -
  1:00:00  ana    lake   unknown  -           yes

  ALARMS
  alarm    raised  false
  lost          0      0
  overdue       1      0

  """

test "introductions make a radio nearby, and it's overdue all the same" with scenarios {
  with_tool(() => {
    expect run_command("--watch cook", input: over_the_hill)
      == CommandResult { stdout: over_the_hill_report }
    expect run_command("--watch cook --no-introductions", input: over_the_hill)
      == CommandResult { stdout: over_the_hill_unaided }
  })
}

const storm = """
  run 1h
  range 300
  silence 4m
  loss 100% from 10m to 20m
  party camp
    radio cook budget 10% on 0s
    at 0s 0 0
  party tent
    radio ana budget 10% on 2s
    radio ben budget 10% on 4s
    at 0s 50 0
  restart ben at 40m for 1h
  due tent at 18m
  due tent at 50m
  """

const storm_report = """
  LOG
  time     radio  event    in fact
  0:00:00  cook   on       -
  0:00:03  ana    here     in range
  0:00:05  ben    here     in range
  0:13:57  ben    lost     in range
  0:13:58  ana    lost     in range
  0:18:00  ana    overdue  in range
  0:18:00  ben    overdue  in range
  0:20:00  ben    back     in range
  0:20:01  ana    back     in range
  0:43:58  ben    lost     off
  0:50:00  ben    overdue  off

  ROLL
  time     radio  party  status  last heard  overdue
  1:00:00  ana    tent   here    0:59:58     -
  1:00:00  ben    tent   gone    0:39:58     yes

  ALARMS
  alarm    raised  false
  lost          3      2
  overdue       3      2

  """

test "a storm raises false alarms, and a flat battery true ones" with scenarios {
  with_tool(() => {
    expect run_command("--watch cook", input: storm) == CommandResult { stdout: storm_report }
  })
}

const fast_watch = """
  run 40m
  range 300
  party camp
    radio cook budget 100% drift 250000 on 0s
    radio ana budget 100% on 1s
    at 0s 0 0
  restart ana at 10m500ms for 1h
  due camp at 1m
  roll at 18m
  roll at 18m1s
  """

const fast_watch_report = """
  LOG
  time     radio  event  in fact
  0:00:00  cook   on     -
  0:00:01  ana    here   in range
  0:18:00  ana    lost   off

  ROLL
  time     radio  party  status  last heard  overdue
  0:18:00  ana    camp   here    0:10:00     -
  0:18:01  ana    camp   gone    0:10:00     -
  0:40:00  ana    camp   gone    0:10:00     -

  ALARMS
  alarm    raised  false
  lost          1      0
  overdue       0      0

  """

test "a fast watch's silences are short" with scenarios {
  with_tool(() => {
    expect run_command("--watch cook", input: fast_watch)
      == CommandResult { stdout: fast_watch_report }
  })
}

const restarted_watch = """
  run 2h
  range 300
  party camp
    radio cook budget 5% on 0s
    radio medic budget 5% on 5s
    at 0s 0 0
  party ridge
    radio ana budget 5% on 9s
    at 1h20m 5000 0
    at 1h30m 0 0
  restart cook at 25m for 10m
  restart cook at 1h
  due ridge at 30m
  due camp at 36m
  roll at 30m
  roll at 1h
  """

const restarted_watch_report = """
  LOG
  time     radio  event    in fact
  0:00:00  cook   on       -
  0:00:07  medic  here     in range
  0:25:00  cook   off      -
  0:35:00  cook   on       -
  0:35:14  medic  here     in range
  0:45:00  ana    overdue  out of range
  1:00:00  cook   off      -
  1:00:00  cook   on       -
  1:00:06  medic  here     in range
  1:29:34  ana    back     in range

  ROLL
  time     radio  party  status   last heard  overdue
  0:30:00  medic  camp   unknown  -           -
  0:30:00  ana    ridge  unknown  -           -
  1:00:00  medic  camp   unknown  -           -
  1:00:00  ana    ridge  unknown  -           yes
  2:00:00  medic  camp   here     1:59:50     -
  2:00:00  ana    ridge  here     1:59:48     -

  ALARMS
  alarm    raised  false
  lost          0      0
  overdue       1      0

  """

test "the watch's restarts wipe the roll and put off judging" with scenarios {
  with_tool(() => {
    expect run_command("--watch cook", input: restarted_watch)
      == CommandResult { stdout: restarted_watch_report }
  })
}

const heard_at_restart = """
  run 2h
  range 300
  party camp
    radio ana budget 100% on 0s
    radio cook budget 100% on 0s
    at 0s 0 0
  restart cook at 1h
  listen cook at 1h for 1s
  listen ana at 59m for 2m
  """

const heard_at_restart_report = """
  LOG
  time     radio  event  in fact
  0:00:00  cook   on     -
  0:00:00  ana    here   in range
  1:00:00  cook   off    -
  1:00:00  cook   on     -
  1:00:00  ana    here   in range

  ROLL
  time     radio  party  status  last heard  overdue
  2:00:00  ana    camp   here    1:59:59     -

  ALARMS
  alarm    raised  false
  lost          0      0
  overdue       0      0

  """

test "the watch's restart is logged above a hearing at the same instant" with scenarios {
  with_tool(() => {
    expect run_command("--watch cook", input: heard_at_restart)
      == CommandResult { stdout: heard_at_restart_report }
  })
}

const heard_at_switch_on = """
  run 1m
  range 300
  party camp
    radio ben budget 100% on 0s
    radio cook budget 100% on 10s
    radio ana budget 100% on 0s
    at 0s 0 0
  listen ana at 9s for 2s
  listen ben at 9s for 2s
  listen cook at 10s for 1s
  roll at 10s
  """

const heard_at_switch_on_report = """
  LOG
  time     radio  event  in fact
  0:00:10  cook   on     -
  0:00:10  ben    here   in range
  0:00:10  ana    here   in range

  ROLL
  time     radio  party  status  last heard  overdue
  0:00:10  ben    camp   here    0:00:10     -
  0:00:10  ana    camp   here    0:00:10     -
  0:01:00  ben    camp   here    0:00:59     -
  0:01:00  ana    camp   here    0:00:59     -

  ALARMS
  alarm    raised  false
  lost          0      0
  overdue       0      0

  """

test "the watch's own row comes first, and the others keep the order of radios" with scenarios {
  with_tool(() => {
    expect run_command("--watch cook", input: heard_at_switch_on)
      == CommandResult { stdout: heard_at_switch_on_report }
  })
}

const silence_to_the_end = """
  run 1m
  range 100
  silence 10s
  loss 100% from 50001ms to 1m
  party ridge
    radio ana budget 100% on 0s
    at 0s 0 0
  party camp
    radio cook budget 100% on 0s
    at 0s 0 0
  party lake
    radio ben budget 100% on 0s
    at 0s 100 0
  restart ben at 55s for 5s
  restart cook at 1m
  roll at 0s
  """

const silence_to_the_end_report = """
  LOG
  time     radio  event  in fact
  0:00:00  cook   on     -
  0:00:00  ana    here   in range
  0:00:00  ben    here   in range
  0:01:00  ana    lost   in range
  0:01:00  ben    lost   off

  ROLL
  time     radio  party  status   last heard  overdue
  0:00:00  ana    ridge  unknown  -           -
  0:00:00  ben    lake   unknown  -           -
  0:01:00  ana    ridge  gone     0:00:50     -
  0:01:00  ben    lake   gone     0:00:50     -

  ALARMS
  alarm    raised  false
  lost          2      1
  overdue       0      0

  """

test "the run's last instant loses radios, and doesn't restart the watch" with scenarios {
  with_tool(() => {
    expect run_command("--watch cook", input: silence_to_the_end)
      == CommandResult { stdout: silence_to_the_end_report }
  })
}

const late_watch = """
  run 1h
  range 300
  party camp
    radio cook budget 1% on 55m
    at 0s 0 0
  party ridge
    radio ana budget 1% on 0s
    at 0s 5000 0
  due ridge at 30m
  roll at 30m
  """

const late_watch_report = """
  LOG
  time     radio  event  in fact
  0:55:00  cook   on     -

  ROLL
  time     radio  party  status   last heard  overdue
  0:30:00  ana    ridge  unknown  -           -
  1:00:00  ana    ridge  unknown  -           -

  ALARMS
  alarm    raised  false
  lost          0      0
  overdue       0      0

  """

test "a watch that isn't on for a whole silence judges nobody" with scenarios {
  with_tool(() => {
    expect run_command("--watch cook", input: late_watch)
      == CommandResult { stdout: late_watch_report }
  })
}

test "a watch that's alone and never on has an empty log and roll" with scenarios {
  with_tool(() => {
    report = run_command("--watch cook", input: lone_cook + "restart cook at 0s for 1h").stdout
    expect report.starts_with("LOG\nnone\n\nROLL\nnone\n\nALARMS\n")
  })
}

test "without --watch, the roll call's lines change no report" with scenarios {
  with_tool(() => {
    input = small_camp + "\nsilence 1s\nroll at 2s\ndue ridge at 5s"
    expect run_command("--details", input: input)
      == CommandResult { stdout: small_summary + small_details }
  })
}

test "base camp's false alarms are as README.md says" with scenarios {
  with_tool(() => {
    report = run_command("base --watch cook").stdout
    expect report.ends_with("lost         10      7\noverdue       2      0\n")

    patient = base_camp.utf8_lossy().replace("silence 5m", "silence 10m")
    expect run_command("--watch cook", input: patient).stdout
      .ends_with("lost          3      0\noverdue       2      0\n")
  })
}
