// Scenarios with records of loss or movement, such as loggers give. test/records.sh times long
// ones.
import server/scenarios { CommandResult, run_command }
import ../main { with_tool }

fn logged_loss() -> Text {
  var text = "run 2h\nrange 300\nparty camp\nat 0s 0 0\nloss 100%\n"
  text += "radio cook budget 1% on 0s\nradio ana budget 1% on 1s\n"
  for minute in reverse 20..100 { text += "loss 0% from {minute}m to {minute + 1}m\n" }
  text += "loss 0% from 45m to 50m\nloss 100% from 40m to 80m\n"
  text + "loss 0% from 60m to 72m\nloss 100% from 65m to 66m\n"
}

const logged_loss_report = """
  DISCOVERY
  parties      encounters  found  missed  waiting  over bound    median       90%   longest
  within camp           1      1       0        0           1  1462.32s  1462.32s  1462.32s

  FOUND BY
  means         encounters
  primes                 1
  introduction           0
  check-in               0
  chance                 0

  APPOINTMENTS
  outcome                   introductions  check-ins
  kept                                  0         16
  missed: out of range                  0          0
  missed: packet lost                   0         30
  missed: off or restarted              0          0
  missed: clock drift                   0          0
  missed: over budget                   0          0

  ENERGY
  radio  party   primes  budget   awake  prime slots  extra slots  joules
  cook   camp   251,257   1.00%  0.795%         5658           65   3.648
  ana    camp   251,257   1.00%  0.796%         5658           70   3.651

  ENCOUNTERS
  radio  radio  outcome     from       to     delay    bound
  cook   ana    primes   0:00:01  2:00:00  1462.32s  645.07s

  NEIGHBORS
  radio  heard directly  only introduced
  cook   ana             -
  ana    cook            -

  """

test "loss may be given in any order, and the line that's listed last applies" with scenarios {
  with_tool(() => {
    expect run_command("--details", input: logged_loss())
      == CommandResult { stdout: logged_loss_report }
  })
}

fn logged_track() -> Text {
  var text = "run 1h\nrange 300\nparty camp\nradio cook budget 1% on 0s\nat 0s 0 0\n"
  text += "party ridge\nradio ana budget 1% on 1s\n"
  for minute in 0..=60 { text += "at {minute}m {70 * (minute - 30).abs()} 0\n" }
  text + "party runner\nradio fay budget 5% on 2s\nat 20m30s -2000 290\nat 40m30s 2000 290\n"
}

const logged_track_report = """
  DISCOVERY
  parties         encounters  found  missed  waiting  over bound   median      90%  longest
  camp - ridge             1      1       0        0           0  220.15s  220.15s  220.15s
  camp - runner            1      1       0        0           0   35.72s   35.72s   35.72s
  ridge - runner           2      2       0        0           0   31.40s   32.63s   32.63s
  all                      4      4       0        0           0   32.63s  220.15s  220.15s

  FOUND BY
  means         encounters
  primes                 3
  introduction           1
  check-in               0
  chance                 0

  APPOINTMENTS
  outcome                   introductions  check-ins
  kept                                  1          2
  missed: out of range                  0         24
  missed: packet lost                   0          0
  missed: off or restarted              0          0
  missed: clock drift                   0          0
  missed: over budget                   0          0

  ENERGY
  radio  party    primes  budget   awake  prime slots  extra slots  joules
  cook   camp    251,257   1.00%  0.795%         2829           32   1.824
  ana    ridge   251,257   1.00%  0.794%         2828           28   1.821
  fay    runner    53,59   5.00%  3.558%        12771           29   7.784

  ENCOUNTERS
  radio  radio  outcome          from       to    delay    bound
  cook   ana    primes        0:25:42  0:34:17  220.15s  645.07s
  cook   fay    primes        0:30:06  0:30:53   35.72s  133.03s
  ana    fay    introduction  0:30:10  0:31:21   32.63s  133.03s
  ana    fay    primes        0:57:28  0:59:40   31.40s  133.03s

  NEIGHBORS
  radio  heard directly  only introduced
  cook   ana fay         -
  ana    cook fay        -
  fay    cook ana        -

  """

test "a recorded track keeps its brief encounters" with scenarios {
  with_tool(() => {
    expect run_command("--details", input: logged_track())
      == CommandResult { stdout: logged_track_report }
  })
}
