// Checks that the default budget covers the sizes that README.md gives, by reading them from it.
import io
import rowrules { OutOfBudget, Rule }

fn main() -> u8 {
  readme = io.read("README.md").into_text() else panic("README.md is text")
  if check_steady_rings(readme) { 0 } else { 1 }
}

// Returns the first number that follows some words.
fn number_after(readme: Str, words: Str) -> Size {
  rest = readme.cut_text(words).1 else panic("README.md no longer says \"{words}\"")
  for word in rest.words() {
    if word.to_int() is some(number) { return number }
  }

  panic("README.md has no number after \"{words}\"")
}

fn check_steady_rings(readme: Str) -> Bool {
  largest = number_after(readme, "elementary rule's steady rings")
  for number in 0..256 {
    for size in 1..=largest {
      _ = Rule.elementary(u8(number)).steady_rings(size) catch OutOfBudget(_) {
        Log.line("rule {number}'s steady rings of {size} cells are out of budget")
        return false
      }
    }
  }

  true
}
