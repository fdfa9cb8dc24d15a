// The published roster, as CSV for a spreadsheet. It has a row for each slot, including the holes.
import csv
import time
import ./mending { Mended }

pub fn text(mended: Mended) -> Text {
  // One writer is given a heading and then each slot's row, in order, and the result is all of its
  // text. Quoting the cells is left to the library.
  claim csv.Writer.for_people.calls.size == 1 and csv.Writer.take_text.calls.size == 1
  claim before csv.Writer.write_row(_, cells) {
    csv.Writer.write_row.calls.size == 0
      or shows_slot(cells, mended, csv.Writer.write_row.calls.size - 1)
  }

  claim before csv.Writer.take_text(_) {
    csv.Writer.write_row.calls.size == 1 + mended.plan.slots.size
  }

  claim any csv.Writer.take_text(_) returned rows { result == "\u{feff}{rows}" }

  var writer = csv.Writer.for_people(',')
  writer.write_row(["date", "shift", "start", "end", "skill", "staff", "note"])
  for at in 0..mended.plan.slots.size { writer.write_row(row(mended, at)) }

  // Without the byte-order mark, Excel garbles names that aren't ASCII.
  "\u{feff}{writer.take_text()}"
}

// The row names the slot and its holder, and is marked as a hole just if it's on the list of them.
spec fn shows_slot(cells: [Text], mended: Mended, at: Int) -> Bool {
  slot = mended.plan.slots.get(at) else return false
  [date, shift, _, _, skill, staff, note] = cells else return false
  date == "{slot.date}"
    and shift == slot.shift
    and skill == slot.skill
    and (if mended.published[at] is some(who) {
      staff == mended.plan.staff[who].name
    } else {
      staff == ""
    })
    and (note == "HOLE") == (any hole in mended.holes { hole == at })
    and (note == "pinned") == (slot.pinned_to is not none)
}

fn row(mended: Mended, at: Size) -> List<Text> {
  claim shows_slot(result, mended, at)

  slot = mended.plan.slots[at]
  (staff, note) = match mended.published[at] {
    some(who) =>
      (mended.plan.staff[who].name[..], if slot.pinned_to is none { "" } else { "pinned" })
    none => ("", "HOLE")
  }

  ["{slot.date}", slot.shift, clock(slot.starts_at), clock(slot.ends_at), slot.skill, staff, note]
}

fn clock(at: time.TimeOfDay) -> Text { "{at.hour.zero_pad(2)}:{at.minute.zero_pad(2)}" }
