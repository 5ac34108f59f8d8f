// How many colors the terminal is sent.
import colors { ColorSupport }
import settings
import terminal

// Sixteen colors are too few to give each piece its own, and the library settles for those on some
// terminals that have 256.
pub fn detect() -> ColorSupport {
  detected = terminal.palette(:output)
  name = Env.get("TERM") else return detected
  has_256 = name is "xterm" | "putty" | "tmux"
    or name.contains("256color")
    or name.starts_with("konsole")
    or settings.has("TMUX")
  if detected is :ansi16 and has_256 { :ansi256 } else { detected }
}
