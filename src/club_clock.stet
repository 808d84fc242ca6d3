// Turns the server's time into what the club's clock shows. That clock changes between 01:00 and
// 02:00, in the middle of a slot, so no shift begins or ends twice.
import tzdata
import ../share/slots { Minute }

const club_zone = tzdata.load("Europe/London") else panic("tzdata has London")

pub fn at(moment: Moment) -> Minute {
  local = club_zone.to_local(moment)
  slots.minute_at(local.date, local.time.hour, local.time.minute)
}
