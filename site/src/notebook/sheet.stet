// Records as a spreadsheet, with a row for each second.
import csv
import ../survey/fate { Fate }
import ./record { Record }

const header: List<Text> = ["run", "maze", "appetite", "spread", "changed_at", "second", "cells"]
  + Fate.all.map(fate => "{fate.name}")
  + ["consumed"]

pub fn csv_of(records: [Record]) -> Text {
  var sheet = csv.Writer.for_programs(',', line_ending: :lf)
  sheet.write_row(header)
  for record in records {
    about: List<Text> = [
      "{record.number}",
      record.layout.title,
      record.conditions.appetite.title,
      record.conditions.spread.title,
      record.changed_at.map(second => "{second}") else "",
    ]
    for second, sample in record.samples {
      for cell in about { sheet.write_cell(cell) }
      sheet.write_cell("{second}")
      sheet.write_cell("{sample.fates.cell_count()}")
      for fate in Fate.all { sheet.write_cell("{sample.fates.count_of(fate)}") }
      sheet.write_cell("{sample.consumed}")
      sheet.end_row()
    }
  }

  sheet.take_text()
}

expect csv_of([])
  == "run,maze,appetite,spread,changed_at,second,cells,climbing,straggling,fooled,arrived,consumed\n"
