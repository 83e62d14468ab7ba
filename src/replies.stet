// The text of replies.
import ./declaration { Fields, RunId }
import ./grid { Place }
import ./hours { Hour }
import ./readers { Batch }
import ./stitching { Gap, Reading }
import ./values

const part_size = 16 << 10

// A text comes without its last newline.
pub type Reply = text(Text) | rows(PackedBatch)

// A reply is held for as long as its client takes to read it, and every reader may have one. So
// rows are packed into an eighth of their text's size, and are written out as they're sent.
pub type PackedBatch { fields: Fields, sources: List<Text>, rows: List<PackedRow>, is_last: Bool }

data PackedRow { hour: Hour, place: Place, readings: List<PackedReading> }

// `source` is a position in `sources`.
type PackedReading = value(source: u16, first_lead: u16, last_lead: u16, amount: i32) | gap(Gap)

pub fn listing(lines: [Text]) -> Text {
  var reply = "OK {lines.size}"
  for line in lines { reply.add("\n{line}") }

  reply
}

pub fn batch(fetched: Batch) -> Reply {
  var positions = Map<RunId, u16>()
  rows = fetched.rows.map(row => PackedRow {
    hour: row.hour,
    place: row.place,
    readings: row.readings.map(reading => pack(reading, edit positions)),
  })

  sources = positions.map((run, _) => run.text())
  :rows(PackedBatch { fields: fetched.fields, sources, rows, is_last: fetched.is_last })
}

// The largest amount is a wind's speed, which is under 1,500,000,000 thousandths.
fn pack(reading: Reading, edit positions: Map<RunId, u16>) -> PackedReading {
  match reading {
    :gap(gap) => :gap(gap)
    :value(run, sample) => {
      source = positions.get_or_insert(run, u16(positions.size))
      :value(source, u16(sample.first_lead), u16(sample.last_lead), i32(sample.amount))
    }
  }
}

// Gives `send` the whole reply, in one or more parts.
pub fn Reply.write<E>(self, send: fn(Str) fails E) {
  match self {
    :text(text) => send("{text}\n")
    :rows(packed) => {
      var part = "OK {packed.rows.size} {if packed.is_last { "done" } else { "more" }}\n"
      for row in packed.rows {
        if part.size >= part_size {
          send(part)
          part.clear()
        }

        part.add("{packed.row_text(row)}\n")
      }

      send(part)
    }
  }
}

fn PackedBatch.row_text(self, row: PackedRow) -> Text {
  var line = "{hours.format(row.hour)} {row.place.text()}"
  for f, field in @fields { line.add(" {field}={@reading_text(row.readings[f])}") }

  line
}

fn PackedBatch.reading_text(self, reading: PackedReading) -> Text {
  match reading {
    :gap(gap) => "gap:{gap.name}"
    :value(source, first_lead, last_lead, amount) => {
      last = if last_lead == first_lead { "" } else { "..{last_lead}" }
      "{values.format(amount)}:{@sources[source]}+{first_lead}{last}"
    }
  }
}
