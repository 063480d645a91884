// What's wrong with a plan, as its author is told.
pub data Mistake { line: Int?, message: Text }

pub Mistake is Shown {
  fn text(self) -> Text {
    if @line is some(line) { "line {line}: {@message}" } else { @message }
  }
}
