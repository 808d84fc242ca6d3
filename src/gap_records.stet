// The record of whom an appeal has to leave out for a gap. It begins with the withdrawal that opens
// the gap or the first appeal about it, and ends when the gap is filled or its nest is removed.
import server/members { Member }
import ../share/slots { Minute }
import ./gaps { Gap }
import ./state { GapRecord, State }
import ./wanted

pub fn note_opened(edit db: State, gap: Gap, member_id: Str) {
  db.gap_records.put((gap.nest_id, gap.slot), GapRecord { opened_by: member_id })
}

// Gives the ids of those to ask about a gap, and records that they have been.
pub fn ask_about(edit db: State, gap: Gap, others: [Member], now: Minute) -> List<Text> {
  spec key = (gap.nest_id, gap.slot)
  spec was = (old db).gap_records.row(key) else GapRecord {}

  // It asks just those who could take the gap, and who neither opened it nor have been asked.
  claim every id: Text {
    result.has(id)
      == ((any it in others { it.id == id })
        and wanted.could_take(old db, id, gap, now)
        and was.opened_by != id
        and not was.asked.has(id))
  }

  // Whoever has now been asked, by this appeal or an earlier one, is on record.
  claim every id: Text {
    if result.has(id) or was.asked.has(id) {
      db.gap_records.row(key) is some(record) and record.asked.has(id)
    }
  }

  ids = people_to_ask(db, gap, others, now)
  if ids.is_empty() { return ids }
  var record = record_of(db, gap)
  for id in ids { _ = record.asked.add(id) }
  db.gap_records.put((gap.nest_id, gap.slot), record)
  ids
}

pub fn people_to_ask(db: State, gap: Gap, others: [Member], now: Minute) -> List<Text> {
  GapRecord { opened_by, asked } = record_of(db, gap)
  others
    .map(member => copy member.id)
    .filter(id => opened_by != id and not asked.has(id) and wanted.is_listed_for(db, id, gap, now))
}

fn record_of(db: State, gap: Gap) -> GapRecord {
  db.gap_records.get((gap.nest_id, gap.slot)) else GapRecord {}
}

// If a gap that has been filled opens again, it's a new one, which anyone may be asked about.
pub fn forget_filled(edit db: State, nest_id: Str, now: Minute) {
  for key in db.gap_records.all().under(nest_id).from((nest_id, slots.first_coming(now))).keys() {
    if gaps.is_covered(db, nest_id, key.1) { db.gap_records.remove(key) }
  }
}

pub fn forget_nest(edit db: State, nest_id: Str) {
  _ = db.gap_records.remove_range(:under(nest_id))
}
