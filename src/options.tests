// The command line. resuming.tests has where --seed and --level start.
import server/scenarios { main_host, run_command }
import ./runs { at_home, has_all, play }

test "--new starts another seed, and keeps the others" with scenarios {
  at_home(() => {
    _ = play("--seed 8", "ci]")
    (arguments, row) = each(("--new", "> level 1 "), ("--new --level 5", "> level 5 "))
    list = play(arguments, "s")
    expect has_all(list, ["0 stars in all", row]) and not list.contains("seed 8 ")
    expect play("", "s") == list
    expect has_all(play("--seed 8", "s"), ["3 stars in all", "> level 2 "])
  })
}

test "options that clash are refused, and make no save" with scenarios {
  at_home(() => {
    result = run_command(each("--new --seed 8", "--save other --no-save"))
    expect result.exit_code == 2 and result.stderr.contains("can't be used with")
    expect main_host().edit_disk(disk => disk.files.is_empty())
  })
}

test "a level that doesn't exist is refused" with scenarios {
  at_home(() => {
    result = run_command("--level {each("0", "-1", "two", "99999999999999999999")}")
    expect result.exit_code == 2 and result.stderr.contains("--level")
  })
}
