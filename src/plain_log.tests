// Reads a whole log into columns, a cell at a time. The fast reader is compared with this, so keep
// the two apart.
import time
import ./flight_log { BadHeader, Damage, Outline, Stretch }
import ./reading { Sample, missing }

pub data Column { name: Text, samples: List<Sample> = [] }

pub data Log { columns: List<Column>, outline: Outline = Outline {} }

pub fn parse(text: [u8], is_wanted: fn(Str) -> Bool) -> Log {
  lines = text.split('\n').list()
  header = split_quoted(lines[0]) else fail BadHeader.not_csv
  names = header.map(name => respell(name.trim().lower_ascii()))
  used = names.filter(name => name == "time" or is_wanted(name))
  if Set.of(used).size < used.size { fail BadHeader.repeated_column }
  time_cell = names.find_where(name => name == "time") else fail BadHeader.no_time

  var log = Log { columns: [] }, column_cells = List<Size>()
  for cell, name in names {
    if cell == time_cell or not is_wanted(name) { continue }
    log.columns.push(Column { name })
    column_cells.push(cell)
  }

  for index, row in lines {
    line = index + 1
    if line == 1 { continue }
    cells = cells_of(row) else {
      note(edit log, line, :bad_quotes)
      continue
    }

    if cells == [""] { continue }
    if cells.size != names.size {
      note(edit log, line, :wrong_cell_count)
    } else if time.parse(cells[time_cell]) is some(moment) {
      add_second(edit log, line, time.UnixSeconds.of(moment).moment())
      for column, cell in column_cells { add_sample(edit log, line, column, cells[cell]) }
    } else {
      note(edit log, line, :bad_time)
    }
  }

  log
}

fn respell(name: Str) -> Text {
  for kind in ["cht", "egt"] {
    for separator in ["", " ", "_"] {
      if name.strip_prefix(kind + separator)?.parse_digits(10) is some(cylinder) {
        return "{kind}{cylinder}"
      }
    }
  }

  name
}

fn cells_of(row: [u8]) -> List<Text>? {
  parts = row.split(',').list()
  if not parts.any(part => part.starts_with("\"")) {
    return parts.map(cell => cell.trim().utf8_lossy())
  }

  cells = try split_quoted(row)
  cells.map(cell => "{cell.trim()}")
}

type Place = at_start | in_plain_text | in_quotes | after_quotes

pub fn split_quoted(row: [u8]) -> List<Text>? {
  text = row.trim_end().utf8_lossy()
  if text == "" or text == "\u{feff}" { return none }

  var cells = List<Text>(), cell = "", place = Place.at_start
  for char in text.trim_prefix("\u{feff}").chars {
    match (place, char) {
      (:at_start, '"') => place = :in_quotes
      (:in_quotes, '"') => place = :after_quotes
      (:in_quotes, _) | (:after_quotes, '"') => {
        cell.push_char(char)
        place = :in_quotes
      }
      (_, ',') => {
        cells.push(replace(edit cell, ""))
        place = :at_start
      }
      (:after_quotes, _) | (_, '\r') => return none
      else => {
        cell.push_char(char)
        place = :in_plain_text
      }
    }
  }

  if place is :in_quotes { none } else { cells + [cell] }
}

fn add_second(edit log: Log, line: Size, moment: Moment) {
  row = log.outline.rows
  log.outline.rows += 1
  if log.outline.stretches.last()?.time_of(row) is some(expected) {
    if moment == expected {
      log.outline.stretches[log.outline.stretches.size - 1].end = log.outline.rows
      return
    }

    if moment > expected {
      log.outline.unrecorded += moment - expected
    } else {
      note(edit log, line, :repeated_time)
    }
  }

  log.outline.stretches.push(Stretch { start: moment, first: row, end: log.outline.rows })
}

fn add_sample(edit log: Log, line: Size, column: Size, cell: Str) {
  if reading.parse(cell) is some(value) { return log.columns[column].samples.push(value) }
  if not cell.is_empty() { note(edit log, line, :bad_reading(log.columns[column].name)) }
  log.columns[column].samples.push(missing)
}

fn note(edit log: Log, line: Size, take damage: Damage) {
  log.outline.damage_count += 1
  if log.outline.damage_examples.size < 5 { log.outline.damage_examples.push((line, damage)) }
}
