// Adding text around a line doesn't hide it.
part of report

proof fn shows_its_line(head: [u8], line: [u8]) {
  claim shows(head + "  " + line + "\n", line)

  prove appears_at(head + "  " + line + "\n", "  " + line + "\n", head.size)
}

proof fn still_shows(head: [u8], text: [u8], tail: [u8]) {
  claim every line: Text {
    if shows(text, line) { shows(head + text + tail, line) }
  } by {
    prove every at in 0..=text.size {
      if appears_at(text, "  " + line.bytes + "\n", at) {
        appears_at(head + text + tail, "  " + line.bytes + "\n", head.size + at)
      }
    }
  }
}
