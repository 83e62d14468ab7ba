// The text of replies, without their last newline.
import ./declaration { Fields }
import ./hours
import ./readers { Batch }
import ./stitching { Reading }
import ./timelines { Row }
import ./values

pub fn listing(lines: [Text]) -> Text {
  var reply = "OK {lines.size}"
  for line in lines { reply.add("\n{line}") }

  reply
}

pub fn batch(fetched: Batch) -> Text {
  var reply = "OK {fetched.rows.size} {if fetched.is_last { "done" } else { "more" }}"
  for row in fetched.rows { reply.add("\n{row_text(fetched.fields, row)}") }

  reply
}

fn row_text(fields: Fields, row: Row) -> Text {
  var line = "{hours.format(row.hour)} {row.place.text()}"
  for f, field in fields { line.add(" {field}={reading_text(row.readings[f])}") }

  line
}

fn reading_text(reading: Reading) -> Text {
  match reading {
    :gap(gap) => "gap:{gap.name}"
    :value(source, sample) => {
      last = if sample.last_lead == sample.first_lead { "" } else { "..{sample.last_lead}" }
      "{values.format(sample.amount)}:{source.text()}+{sample.first_lead}{last}"
    }
  }
}
