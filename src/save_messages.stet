// All that the game prints about trouble with its save.
import io
import ./save_file { Trouble }

// Says why the game can't start with this save, and returns the exit code.
pub fn refuse_save(path: Path, trouble: Trouble) -> u8 {
  problem = match trouble {
    :damaged => "is damaged"
    :in_use => "is in use by another copy of the game"
    :unreadable(error) => "can't be read ({error.unquoted()})"
    :not_created(error) => "can't be created ({error.unquoted()})"
    :not_locked(error) => "can't be locked ({error.unquoted()})"
  }

  refuse_to_start("the save {path.display()} {problem}")
}

pub fn refuse_without_home() -> u8 {
  refuse_to_start("there's no home folder for the save, since HOME isn't set")
}

pub fn refuse_to_start(problem: Str) -> u8 {
  io.print_error("pancake: {problem}")
  io.print_error(
    "Use --save FILE to keep your progress elsewhere, or --no-save to play without it."
  )
  1
}

pub fn warn_not_saved(failure: io.Error) {
  problem = if failure.reason is :changed {
    "something else changed the save, so it was left alone"
  } else {
    "your latest changes are lost ({failure.unquoted()})"
  }

  io.print_error("pancake: Not saved: {problem}")
}
