// The commands and their options. The comments on these types are what --help prints.
import cli
import ./coder { Distance }
import ./header

// Compresses land heights without changing where water runs, or the crests of marked dikes.
data Options { command: Command }

pub type Command =
  | encode(grid: cli.File, Encode)    // compress an Esri ASCII grid of heights
  | decode(packed: cli.File, Decode)  // turn a compressed grid back into an Esri ASCII grid
  | map(packed: cli.File, Output)     // map where a compressed grid has extra bits of precision
  | drains(grid: cli.File, Output)    // map the direction in which each cell of a grid drains
  | spills(grid: cli.File, Output)    // list where each hollow of a grid overflows

pub data Encode {
  tolerance: Distance,  // how far a height may move, in the grid's own units
  dikes: cli.File?,     // a grid of the same cells, which isn't 0 where the height must stay exact
  keep_spills: Bool,    // also keep where each hollow overflows, and at what level
  out: cli.File,        // the file to write
}

// `nodata` is an AnyText so that -inf isn't taken for an option.
pub data Decode {
  nodata: cli.AnyText?,  // write holes as this number, inf or nan, which no height may have
  out: cli.File,         // the file to write
}

pub data Output {
  out: cli.File,  // the file to write
}

Options is cli.Cli { command as "COMMAND" }

Encode is cli.Cli {
  tolerance as "-t --tolerance HEIGHT", dikes as "-d --dikes GRID", out as "-o --out FILE"
}

Decode is cli.Cli { nodata as "--nodata VALUE", out as "-o --out FILE" }
Output is cli.Cli { out as "-o --out FILE" }

pub fn read() -> Command fails cli.Error {
  claim if succeeds and result is :decode(_, decode) { decode.is_valid() }

  options = cli.read<Options>("drainsafe", reject_repeats: true) catch e {
    // In `--nodata -o FILE`, the -o is taken as the value, so `e` would blame FILE.
    if e.command == "decode" and word_after("--nodata") is some(word) { check_nodata(word) }
    fail e
  }

  if options.command is :decode(_, Decode { nodata: some(word), .. }) { check_nodata(word.text()) }
  check_given_once("--keep-spills")
  options.command
}

pub spec fn Decode.is_valid(self) -> Bool {
  if @nodata is some(word) { header.is_no_data_word(word.text()) }
}

fn check_nodata(word: Str) fails cli.Error {
  if not header.is_no_data_word(word) {
    fail cli.invalid("drainsafe", "--nodata must be a number, inf or nan, such as -9999")
  }
}

fn word_after(option: Str) -> Text? {
  words = Env.args()
  at = try words.find_where(word => word == option)
  copy Str(try words.get(at + 1))
}

// `reject_repeats` only covers the options that take a value. A List<Bool> would count a flag, but
// --help would then say that it can be repeated.
fn check_given_once(flag: Literal) fails cli.Error {
  if Env.args().count(word => word == flag) > 1 {
    fail cli.invalid("drainsafe", "{flag} was given twice")
  }
}
