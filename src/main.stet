// The command line, and the files that it names.
import cli
import io
import system
import ./booklet { Booklet }
import ./commands { Answer }
import ./lines { Mistake }
import ./puzzle { Puzzle }

// Solves and checks silhouette puzzles. It exits with 0 for yes, 1 for no, 2 for a mistake in the
// input, and 3 if a search was stopped before it could answer.
data Options {
  flips: Flips?,      // whether pieces may be flipped, whatever the booklet says
  max_steps: Steps?,  // stop each search after it has put down N pieces
  command: Command,
}

type Command =
  | show(booklet: cli.File)                  // draw the pieces and the silhouettes
  | verify(booklet: cli.File)                // say whether each picture can be built
  | count(booklet: cli.File, picture: Text)  // count a picture's solutions

type Flips = yes | no
type Steps = Int where it >= 0, "can't be negative"

Options is cli.Cli {
  flips as "--flips CHOICE", max_steps as "--max-steps N", command as "COMMAND"
}

type Refusal { message: Text }

fn refusal(file: Str, mistake: Mistake) -> Refusal {
  place = if mistake.line is some(line) { "{file}:{line}" } else { "{file}" }
  Refusal { message: "{place}: {mistake.message}" }
}

fn read_booklet(file: cli.File, flips: Flips?) -> Booklet {
  text = io.read_text(file.path())
  var book = booklet.parse(text) catch mistake { fail refusal(file.text(), mistake) }
  if flips is some(choice) { book.allows_flips = choice == :yes }
  book
}

fn read_puzzle(file: cli.File, name: Str, flips: Flips?) -> Puzzle {
  book = read_booklet(file, flips)
  picture = book.pictures.first_where(each => each.name == name) else {
    names = book.pictures.map(each => each.name).join(", ")
    fail Refusal { message: "{file.text()} has no picture called {name}. It has {names}" }
  }

  book.puzzle(picture)
}

fn run(options: Options) -> Answer {
  (flips, max_steps) = (options.flips, options.max_steps)
  match options.command {
    :show(file) => commands.show(read_booklet(file, flips))
    :verify(file) => commands.verify(read_booklet(file, flips), max_steps)
    :count(file, picture) => commands.count(read_puzzle(file, picture, flips), max_steps)
  }
}

fn main() -> u8 {
  options = cli.read<Options>("silhouettes") catch e { return cli.report(e) }
  answer = run(options) catch failure {
    message = match failure {
      Refusal(refused) => refused.message
      io.Error(e) => "{e.unquoted()}"
    }

    return io.report(2, "silhouettes: {system.unquoted_line(message)}")
  }

  answer.exit_code
}
