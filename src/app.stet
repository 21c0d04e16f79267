// The state of the screen, and the files behind it.
import io
import system
import ./basket { Basket }
import ./index { Index }
import ./outline { Outline }
import ./review { Decisions, Threshold }
import ./survey { Survey }
import ./sheet

pub data Files { basket: Path, prices: Path }

pub data CantStart { message: LogLine }

// This is copied for each event, so whatever is large is Frozen.
pub type App {
  pub readonly basket: Frozen<Basket>,
  pub readonly threshold: Threshold,
  pub readonly survey: Frozen<Survey>,
  pub readonly index: Frozen<Index>,
  pub outline: Outline,
}

pub fn App.open(files: Files, threshold: Threshold) -> App {
  basket = Basket.read(io.read(files.basket)) catch e {
    fail match e {
      io.Error(problem) => CantStart { message: "can't read the basket: {problem}" }
      sheet.Fault(fault) => CantStart {
        message: "in the basket, {system.unquoted_line(fault.describe())}",
      }
    }
  }

  survey = Survey.read(io.read(files.prices), basket) catch _ {
    fail CantStart { message: "can't read the prices" }
  }

  index = Index(basket, survey, Decisions(), threshold)
  App {
    outline: Outline(index.figures.root),
    basket: Frozen.of(basket),
    threshold,
    survey: Frozen.of(survey),
    index: Frozen.of(index),
  }
}
