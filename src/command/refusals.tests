// Operations, formulas and options for growing that are refused.
import server/scenarios { run_command, write_file }
import ../main { check_against, check_with, refused, with_files }

test "bad operations are refused with the place and the reason" with scenarios {
  with_files([], () => {
    expect check_against("-", "insert 1\ngrow 2")
      == refused("operations, line 2: expected insert, delete or search, but found 'grow 2'")
    write_file("ops", "delete 3")
    expect run_command("- --hash k --ops ops", input: "0")
      == refused("for key 3, the formula gives 3, but the dump's slots are 0 to 0")
  })
}

test "a file with no operations is refused" with scenarios {
  with_files([], () => {
    expect check_against("7 14 - - - - -", "# week 5\n\n")
      == refused("operations: the file has no operations")
  })
}

test "a formula that's wrong, or doesn't fit the dump, is refused" with scenarios {
  with_files([("dump", "- 7 -")], () => {
    expect run_command("dump --hash 'k mod'")
      == refused("formula, column 6: expected a number, k, m or '('")
    expect run_command("dump --hash 'k mod 11'")
      == refused("for key 7, the formula gives 7, but the dump's slots are 0 to 2")
    expect run_command("- --hash 'k mod 11'", input: "- 8 - - - - -\n")
      == refused("for key 8, the formula gives 8, but the dump's slots are 0 to 6")
    expect run_command("dump --hash k/0") == refused("for key 7, the formula divides by zero")
    expect run_command("dump --hash 2^-k")
      == refused("for key 7, the formula has a negative exponent")
    expect run_command("dump --hash k^50")
      == refused("for key 7, the formula needs more than 128 bits")
  })
}

test "an x that means times isn't taken for the key" with scenarios {
  with_files([("dump", "2 - 5 - 1 - -")], () => {
    expect run_command("dump --hash '(3 * k + 1) mod 7'").exit_code == 0
    expect run_command("dump --hash '(3 x k + 1) mod 7'")
      == refused("formula, column 6: 'x' and 'k' can't both be the key, and times is written '*'")
  })
}

test "--grow and --load need each other, and --ops" with scenarios {
  (options, problem) = each(
    ("--grow 1,2 --ops ops", "--grow needs --load"),
    ("--load 0.5 --ops ops", "--load needs --grow"),
    ("--grow 1,2 --load 0.5", "--grow and --load need --ops"),
  )
  with_files([("ops", "search 1")], () => {
    expect run_command("- --hash 'k mod m' {options}", input: "-")
      == refused("{problem} (see --help)")
  })
}

test "sizes or a load that can't be understood are refused" with scenarios {
  with_files([("ops", "search 1")], () => {
    for sizes in ["1", "2,1", "-1,1", "''"] {
      expect check_with("--hash 'k mod m' --grow {sizes} --load 0.5", "-")
        == refused("--grow has to be two or more rising whole numbers of at least 1, as in 5,11,23")
    }

    for load in ["1", "0.0", "-0.5", "1/0", "half"] {
      expect check_with("--hash 'k mod m' --grow 1,2 --load {load}", "-")
        == refused("--load has to be a decimal or a fraction above 0 and below 1, as in 0.5 or 2/3")
    }
  })
}

test "a dump of a size that --grow doesn't list, or --size doesn't give, is refused"
    with scenarios {
  options = "--hash 'k mod m' --grow 5,11,23 --load 0.5"
  with_files([("ops", "insert 8 3 13")], () => {
    expect check_with(options, "- - - 13 3 - - - 8 -")
      == refused("dump: the dump has 10 slots, which --grow doesn't list")
    expect check_with("{options} --size 11", "- - - 8 3")
      == refused("dump: the dump has 5 slots, but --size is 11")
  })
}

test "with --grow, the formula has to use the size, and to work at each one" with scenarios {
  (hash, problem) = each(
    ("k mod 3", "formula: with --grow, the formula has to use m"),
    (
      "k mod (2size - 3)",
      "for key 5, the formula gives 5, but the table's slots are 0 to 4 when m is 5",
    ),
    ("k mod (m - 2)", "for key 0, the formula divides by zero when m is 2"),
    ("k + m", "for key 0, the formula gives 3, but the dump's slots are 0 to 2"),
  )
  with_files([("ops", "insert 0\nsearch 5")], () => {
    expect check_with("--hash '{hash}' --grow 2,3,5 --load 0.9", "- - -") == refused(problem)
  })
}
