test "a table is read, with its blanks" {
  separator = each(",", ";", "\t")
  sheet = Sheet.read("\u{feff}name,age\r\nAnn, 34\r\n\r\nBob,  \r\n".replace(",", separator))
  expect sheet.columns == ["name", "age"] and sheet.records.size == 2
  expect sheet.text_at(0, 1) == "34" and sheet.records[1][1] is none
}

test "headings and cells are shown on one line, and every column has a name" {
  sheet = Sheet.read("\" home\naddress\",,\n\"1 High St,\nLeeds\",,\n")
  expect sheet.columns == ["home address", "column 2", "column 3"]
  expect sheet.text_at(0, 0) == "1 High St, Leeds"
}

test "a table may have no records" { expect Sheet.read("name,age\n").records.is_empty() }

test "a damaged table is refused" {
  expect Sheet.read("") fails :no_headings
  expect Sheet.read([0x4d, 0xfc, 0x6c]) fails :not_utf8
  expect Sheet.read("Age,name,age \n") fails :repeated_heading("age")
  expect Sheet.read("a,b\n1,2\n{each("1", "1,2,3", "1,\"2")}\n") fails :malformed(csv.ParseError {
    line: 3,
    ..,
  })
}

test "whatever is read has a cell for each column" (text: Text) {
  sheet = Sheet.read(text) catch _ { return }
  expect sheet.records.all(record => record.size == sheet.columns.size)
}
