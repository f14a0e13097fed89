// Scenes in which the data is restored or lost.
import server/scenarios { day, move_clock, power_loss, start }
import ./broker { ask, back_up, Backup, backup_of, office, restore, upload, with_broker }
import ./samples { amani_part }

with scenarios

// Publishes the example, and returns the number of Amani's copy, which it confirms.
fn number_of_new(name: Str) -> Int {
  expect upload("PUBLISH {name}").contains("clinic amani waiting\n")
  heard = ask("clinic/amani", "LISTEN\n")
  number = heard.words().get(2)?.to_int() else panic("there's no copy")
  expect heard == "OK\nCOPY {number} {name} 1\n{amani_part}\n"
  expect ask("clinic/amani", "ACK {number}\n") == "OK\n"
  number
}

test "a new copy's number is higher than any before, after the data is restored or lost" {
  with_broker([], _ => {
    expect ask("clinic/amani", "SUBSCRIBE en 160 sms\n") == "OK\n"
    backup = back_up()
    jan = number_of_new("jan")

    restore(backup)
    expect ask(office, "BULLETINS\n") == "OK 0\n"
    feb = number_of_new("feb")
    expect feb > jan

    restore([])
    expect ask("clinic/amani", "STATUS\nSUBSCRIBE en 160 sms\n") == "OK unsubscribed\nOK\n"
    expect number_of_new("mar") > feb
  })
}

// The broker wrote these while it still counted copies from 1. The zeros that padded its log were
// cut off.
const old_data: [(Str, [u8])] = embed "../../test/old_data/"

test "a copy that waits in an earlier version's data keeps its number" {
  with_broker([], _ => {
    restore(backup_of(old_data))
    expect ask("clinic/amani", "LISTEN\n") == "OK\nCOPY 1 dec 1\n\"(1/1) ORS: 10 boxes.\"\n"
    expect ask("clinic/amani", "ACK 1\n") == "OK\n"
    expect ask(office, "REPORT dec\n").contains("clinic amani delivered\n")
    expect number_of_new("jan") > 1
  })
}

// With `slow_clock`, the broker starts and publishes while its clock is that far behind.
type Mishap = back_up | restore | lose_data | crash | slow_clock(days: u16) | nothing
type Mishaps = List<Mishap> where it.size <= 8

test "whatever happens to the data, or to the clock while the data is intact, the numbers rise" (
  mishaps: Mishaps,
) {
  with_broker([], _ => {
    var backup = Backup(), highest = 0
    for at, mishap in [Mishap.nothing] + mishaps {
      lag = if mishap is :slow_clock(days) { day * days } else { 0s }
      move_clock(-lag)
      match mishap {
        :back_up => backup = back_up()
        :restore => restore(backup)
        :lose_data => restore([])
        :crash | :slow_clock(_) => {
          power_loss()
          start([])
        }
        :nothing => {}
      }

      expect ask("clinic/amani", "SUBSCRIBE en 160 sms\n") == "OK\n"
      number = number_of_new("week-{at}")
      expect highest < number < 1 << 53
      highest = number
      move_clock(lag)
    }
  })
}
