// The published roster, as CSV for a spreadsheet. It has a row for each slot, including the holes.
import csv
import time
import ./mending { Mended }

pub fn text(mended: Mended) -> Text {
  var writer = csv.Writer.for_people(',')
  writer.write_row(["date", "shift", "start", "end", "skill", "staff", "note"])
  for at, slot in mended.plan.slots {
    (staff, note) = match mended.published[at] {
      some(who) =>
        (mended.plan.staff[who].name[..], if slot.pinned_to is none { "" } else { "pinned" })
      none => ("", "HOLE")
    }

    writer.write_row([
      "{slot.date}",
      slot.shift,
      clock(slot.starts_at),
      clock(slot.ends_at),
      slot.skill,
      staff,
      note,
    ])
  }

  // Without the byte-order mark, Excel garbles names that aren't ASCII.
  "\u{feff}{writer.take_text()}"
}

fn clock(at: time.TimeOfDay) -> Text { "{at.hour.zero_pad(2)}:{at.minute.zero_pad(2)}" }
