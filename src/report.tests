import ./helpers { each_table, layout_of }

test "without operations, just the passes with no empty slot have a warning" {
  each_table(each(1..=4), [:empty, :tombstone, :key(0), :key(1), :key(2), :key(12)], slots => {
    report = text(Findings.new(layout_of(slots), none))
    third_line = report.lines()[2]
    if report.starts_with("PASS") and not slots.has(:empty) {
      expect third_line.starts_with("No slot is empty, so even a misplaced key is found.")
    } else {
      expect third_line == ""
    }
  })
}
