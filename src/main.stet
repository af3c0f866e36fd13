// The command line, and the files that it names.
import cli
import file_details
import io
import system
import ./arrangement
import ./booklet { Booklet }
import ./commands { Answer, HintLevel, Sheet }
import ./faults
import ./lines { Mistake }
import ./puzzle { Placement, Puzzle }
import ./search { Limits }
import ./svg_drawing

// Solves and checks silhouette puzzles. It exits with 0 for yes, 1 for no, 2 for a mistake in the
// input, and 3 if a search was stopped before it could answer.
data Options {
  flips: Flips?,      // whether pieces may be flipped, whatever the booklet says
  max_steps: Steps?,  // stop each search after it has put down N pieces
  svg: cli.File?,     // also draw the answer in an SVG file
  command: Command,
}

type Command =
  | show(booklet: cli.File)  // draw the pieces and the silhouettes
  | verify(booklet: cli.File)  // say whether each picture can be built
  | survey(booklet: cli.File, Survey)  // count each picture's distinct solutions
  | solve(booklet: cli.File, picture: Text, Solve)  // draw solutions of a picture
  | count(booklet: cli.File, picture: Text, Counting)  // count a picture's solutions
  | hint(booklet: cli.File, picture: Text, Hint)  // suggest the next move
  | check(booklet: cli.File, picture: Text, arrangement: cli.FileOrDash)  // explain its faults

data Survey {
  solutions: Count?,  // stop each count at N distinct solutions
}

data Solve {
  solutions: Count?,  // draw up to N solutions, in place of one
  all: Bool,          // draw every solution
  plain: Bool,        // print just the placements, for check to read
  distinct: Bool,     // skip a solution that's a turn or mirror image of an earlier one
} where not all or solutions is none, "give -n or --all, but not both"

data Counting {
  distinct: Bool,  // count a solution and its turns and mirror images as one
}

data Hint {
  level: HintLevel = 1,     // 1 gives a corner, 2 its piece, and 3 the whole move
  placed: cli.FileOrDash?,  // an arrangement of the pieces that are already down
}

type Count = Int where it >= 1, "has to be at least 1"
type Flips = yes | no
type Steps = Int where it >= 0, "can't be negative"

Options is cli.Cli {
  flips as "--flips CHOICE", max_steps as "--max-steps N", command as "COMMAND"
}

Survey is cli.Cli { solutions as "-n N" }
Solve is cli.Cli { solutions as "-n N" }
Hint is cli.Cli { placed as "--from FILE" }

type Refusal { message: Text }

fn refusal(file: Str, mistake: Mistake) -> Refusal {
  place = if mistake.line is some(line) { "{file}:{line}" } else { "{file}" }
  Refusal { message: "{place}: {mistake.message}" }
}

fn read_booklet(file: cli.File, flips: Flips?) -> Booklet {
  text = io.read_text(file.path())
  var book = booklet.parse(text) catch mistake { fail refusal(file.text(), mistake) }
  if flips is some(choice) { book.allows_flips = choice == :yes }
  book
}

fn read_puzzle(file: cli.File, name: Str, flips: Flips?) -> Puzzle {
  book = read_booklet(file, flips)
  picture = book.pictures.first_where(each => each.name == name) else {
    names = book.pictures.map(each => each.name).join(", ")
    fail Refusal { message: "{file.text()} has no picture called {name}. It has {names}" }
  }

  book.puzzle(picture)
}

fn read_arrangement(file: cli.FileOrDash, puzzle: Puzzle) -> List<Placement> {
  text = io.reader_or_stdin(file.path()).read_all().into_text()
    else fail Refusal { message: "{file.text()}: it isn't UTF-8 text" }

  arrangement.parse(puzzle, text) catch mistake { fail refusal(file.text(), mistake) }
}

spec fn obeys(flips: Flips?, allows_flips: Bool) -> Bool {
  flips is none or allows_flips == (flips == :yes)
}

fn dispatch(options: Options, edit sheet: Sheet) -> Answer {
  claim before search.run(puzzle, _, limits, _) {
    // A survey tries the opposite rule too, but only for its remark on flips.
    is_for_remark = options.command is :survey(_, _) and not limits.is_distinct
    (is_for_remark or obeys(options.flips, puzzle.allows_flips))
      and limits.steps == options.max_steps
  }

  claim before faults.find(puzzle, _) { obeys(options.flips, puzzle.allows_flips) }

  (flips, max_steps) = (options.flips, options.max_steps)
  match options.command {
    :show(file) => commands.show(read_booklet(file, flips), edit sheet)
    :verify(file) => commands.verify(read_booklet(file, flips), max_steps, edit sheet)
    :survey(file, survey) =>
      commands.survey(read_booklet(file, flips), survey.solutions, max_steps, edit sheet)
    :solve(file, picture, solve) => {
      solutions: Int? = if solve.all { none } else { solve.solutions else 1 }
      limits = Limits { solutions, steps: max_steps, is_distinct: solve.distinct }
      commands.solve(read_puzzle(file, picture, flips), limits, solve.plain, edit sheet)
    }
    :count(file, picture, counting) => {
      limits = Limits { steps: max_steps, is_distinct: counting.distinct }
      commands.count(read_puzzle(file, picture, flips), limits, edit sheet)
    }
    :hint(file, picture, hint) => {
      chosen = read_puzzle(file, picture, flips)
      placed: List<Placement> = if hint.placed is some(so_far) {
        read_arrangement(so_far, chosen)
      } else {
        []
      }

      commands.hint(chosen, placed, hint.level, max_steps, edit sheet)
    }
    :check(file, picture, submitted) => {
      chosen = read_puzzle(file, picture, flips)
      commands.check(chosen, read_arrangement(submitted, chosen), edit sheet)
    }
  }
}

fn Command.inputs(self) -> List<cli.File?> {
  match self {
    :show(file) | :verify(file) | :survey(file, _) | :solve(file, _, _) | :count(file, _, _) => [
      file,
    ]
    :hint(file, _, hint) => [file, hint.placed?.file()]
    :check(file, _, submitted) => [file, submitted.file()]
  }
}

// Fails unless a drawing can be written there without losing anything but another drawing.
fn refuse_overwrite(svg: cli.File, command: Command) {
  for input in command.inputs() {
    if input is some(file) and io.is_same_file(file.path(), svg.path()) {
      fail Refusal { message: "--svg would overwrite {file.text()}" }
    }
  }

  stat = io.stat(svg.path()) else return
  if stat.kind != :file or stat.size == 0 or is_stream(svg.path()) { return }
  if io.open(svg.path()).read_exact(0, "<svg".size) != "<svg".bytes {
    fail Refusal { message: "--svg would overwrite {svg.text()}" }
  }
}

// /dev/stdout looks like a file if it's redirected to one, but a drawing is only added to it. It's
// known by being a link that a save doesn't follow.
fn is_stream(path: Path) -> Bool {
  file_details.metadata(path, follow: false)?.kind == :link
    and system.Disk.save_target(path) == :same
}

fn run(options: Options) -> Answer {
  if options.svg is some(svg) { refuse_overwrite(svg, options.command) }
  var sheet = Sheet { is_wanted: options.svg is not none }
  answer = dispatch(options, edit sheet)
  if options.svg is some(svg) {
    // The file may have been written since, even by this command's own output.
    refuse_overwrite(svg, options.command)
    io.save_or_print(svg.path(), add => add(svg_drawing.draw(sheet.scenes, sheet.notes)))
  }

  answer
}

fn main() -> u8 {
  options = cli.read<Options>("silhouettes") catch e { return cli.report(e) }
  answer = run(options) catch failure {
    message = match failure {
      Refusal(refused) => refused.message
      io.Error(e) if e.reason == :closed => return 141  // As after `| head`, there's no message.
      io.Error(e) => "{e.unquoted()}"
    }

    return io.report(2, "silhouettes: {system.unquoted_line(message)}")
  }

  answer.exit_code
}
