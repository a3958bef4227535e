// Checking the dump's size with --size.
import server/scenarios { run_command }
import ../helpers { SmallKey }
import ../main { refused, with_files }

type Cells = List<SmallKey?> where 1 <= it.size <= 7

test "a dump that's cut short is refused if the size is given" with scenarios {
  with_files([], () => {
    expect run_command("- --hash 'k mod 7' --size 7", input: "7\n")
      == refused("dump: the dump has 1 slot, but --size is 7")
  })
}

test "the dump's own size changes nothing, and any other is refused" (
  cells: Cells,
  is_numbered: Bool,
  has_operations: Bool,
) with scenarios {
  var dump = ""
  for at, cell in cells {
    word = if cell is some(key) { "{key}" } else { "-" }
    dump.add(if is_numbered { "{at}: {word}\n" } else { "{word} " })
  }

  command = "- --hash 'k mod m' {if has_operations { "--ops ops" } else { "" }}"
  count = if cells.size == 1 { "1 slot" } else { "{cells.size} slots" }
  with_files([("ops", "insert 0 1\ndelete 1")], () => {
    unsized = run_command(command, input: dump)
    expect unsized.exit_code <= 1
    for size in 1..=8 {
      run = run_command("{command} --size {size}", input: dump)
      if size == cells.size {
        expect run == unsized
      } else {
        expect run == refused("dump: the dump has {count}, but --size is {size}")
      }
    }
  })
}

test "the size is checked before the formula is applied" with scenarios {
  with_files([], () => {
    expect run_command("- --hash 'k mod 7' --size 7", input: "- 6")
      == refused("dump: the dump has 2 slots, but --size is 7")
  })
}

test "a size that isn't a whole number of at least 1 is refused" with scenarios {
  (size, problem) = each(
    ("0", ": has to be at least 1"),
    ("-1", ": has to be at least 1"),
    ("1.5", " has to be an integer"),
    ("1e0", " has to be an integer"),
    ("one", " has to be an integer"),
    ("''", " has to be an integer"),
    ("18446744073709551617", " is out of range"),
  )
  with_files([], () => {
    expect run_command("- --hash k --size {size}", input: "0")
      == refused("--size{problem} (see --help)")
  })
}
