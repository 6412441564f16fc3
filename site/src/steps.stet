// Which of the five steps is showing.
import ./studio

pub table Step | label: Str {
  shape        | "Shape"
  pierce       | "Pierce"
  comb         | "Comb"
  hang         | "Hang"
  print        | "Print"
}

pub var current = Step.shape

// The panel that's going may be in the middle of a drag, and would never hear it end.
pub fn go_to(next: Step) {
  studio.finish()
  @current = next
}
