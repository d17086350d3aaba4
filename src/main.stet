// The command line. Only this module, scores_file.stet and output.stet touch files.
import cli
import cores
import io
import system
import ./admission
import ./admission_tables
import ./appeals { Appeal }
import ./choices
import ./combination { Combination }
import ./contest { Contest }
import ./cutoffs { Places }
import ./cutoffs_table
import ./input { Mistake }
import ./made_up
import ./merges { Merges }
import ./narrowing
import ./output
import ./programme
import ./ranking
import ./refusal { Refusal, wrong_option }
import ./scores_file
import ./sheet { Sheet }
import ./standings
import ./top_marks { Excess, Mark, TopMarks }

// Nobody is ranked until the scores are known to be within their top marks, after all appeals.
claim before ranking.rank_all(_, _, _) { top_marks.first_above returned none }
claim before cutoffs.find_all(_, _, _, _) { top_marks.first_above returned none }
claim before admission.admit(_) { top_marks.first_above returned none }
claim before top_marks.first_above(_, _) { appeals.apply returned _ }
claim before appeals.apply(_, _) { not top_marks.first_above called }

// No admission rests on a floor that those top marks put out of reach.
claim before admission.admit(contest) {
  any top_marks.first_above(_, marks) returned _ {
    every offered in contest.programmes { offered.is_within_reach(marks) }
  }
}

// Nobody is ranked by the old borders.
claim before ranking.rank_all(_, _, _) { Merges.apply returned _ }
claim before cutoffs.find_all(_, _, _, _) { Merges.apply returned _ }
claim before admission.admit(_) { Merges.apply returned _ }

// Ranks exam candidates in every subject combination and province.
data Options {
  out: cli.File?,     // write to this file, and not to standard output
  threads: Threads?,  // use at most N threads, and not one for each core
  command: Command,
}

type Threads = Int where it >= 1

type Command =
  | standings(Inputs)  // write each candidate's totals, and national and provincial ranks
  | cutoffs(Inputs, CutoffsOptions)  // write each combination's cutoff for a number of places
  | admit(Inputs, AdmitOptions)  // admit each candidate to one programme, by their own choices
  | generate(GenerateOptions)  // make up a file of scores

data Inputs {
  scores: cli.File,        // CSV with the header id,province and then the subjects
  combinations: cli.File,  // lines such as: D01 = math + 2*english; english, math
  // correct the scores from this CSV, with the header id,subject,score, once for each round
  appeals: List<cli.File>,
  // refuse a score above MARK, in one subject or in all that have no mark of their own
  top_marks: List<Text>,
  merges: List<Text>,  // count everyone from the province OLD as being from NEW
}

data CutoffsOptions {
  places: SomePlaces,  // how many places there are, which may be given several times
  province: Text?,     // admit from this province, and not from the whole nation
}

type SomePlaces = List<Places> where it.size > 0, "is required"

data AdmitOptions {
  programmes: cli.File,  // CSV with the header programme,combination,places,floor,province
  choices: cli.File,     // CSV with the header id,choices, and lines such as: 001,Medicine;Law
  by_programme: Bool,    // write a row for each programme, and not for each candidate
}

data GenerateOptions {
  candidates: u32 = 1_000_000,  // how many candidates to make up
  seed: Int = 1,                // the same seed gives the same scores
}

Options is cli.Cli { out as "-o --out FILE", command as "COMMAND" }

Inputs is cli.Cli {
  scores as "SCORES",
  combinations as "COMBINATIONS",
  top_marks as "--top-mark [SUBJECT=]MARK",
  merges as "--merge-province OLD=NEW"
}

CutoffsOptions is cli.Cli { province as "--province NAME" }
AdmitOptions is cli.Cli { programmes as "PROGRAMMES", choices as "CHOICES" }
GenerateOptions is cli.Cli

fn mistake_in(file: cli.File, mistake: Mistake) -> Refusal {
  place = if mistake.line is some(line) { "{file.text()}:{line}" } else { "{file.text()}" }
  Refusal { cause: :mistake_in_file, message: "{place}: {mistake.message}" }
}

fn unreadable(error: io.Error) -> Refusal {
  Refusal { cause: :unreadable_file, message: error.unquoted() }
}

fn refuse_to_replace(file: cli.File, out: Path?) {
  path = out else return

  // Once the input has been looked up, a failure to compare the two is the output's.
  _ = io.stat(file.path()) catch e { fail unreadable(e) }
  if io.is_same_file(path, file.path()) {
    fail wrong_option("--out would replace the input {file.text()}")
  }
}

fn read_input(file: cli.File, out: Path?) -> List<u8> {
  refuse_to_replace(file, out)
  io.read(file.path()) catch e { fail unreadable(e) }
}

// Returns the sheet, and the text that defines the combinations. A file that can't be read is
// reported before a mistake in the scores.
fn read_scores_and_definitions(inputs: Inputs, out: Path?) -> (Sheet, List<u8>) {
  refuse_to_replace(inputs.scores, out)
  if scores_file.read_in_pieces(inputs.scores.path()) is some(sheet) {
    return (sheet, read_input(inputs.combinations, out))
  }

  scores_csv = read_input(inputs.scores, out)
  definitions = read_input(inputs.combinations, out)
  (scores_file.parse(scores_csv) catch e { fail mistake_in(inputs.scores, e) }, definitions)
}

// A score came from its last appeal, or else from the file of scores.
fn blame(excess: Excess, sheet: Sheet, inputs: Inputs, rounds: [List<Appeal>]) -> Refusal {
  message = excess.describe(sheet)
  for round, appealed in reverse rounds {
    last = appealed.last_where(
      appeal => appeal.seat() == excess.seat and appeal.subject == excess.subject
    )
    if last is some(appeal) {
      return mistake_in(inputs.appeals[round], Mistake { line: appeal.line, message })
    }
  }

  mistake_in(inputs.scores, Mistake { line: none, message })
}

// Reads and checks all of the input, before `write` is called.
fn with_exam<E>(inputs: Inputs, out: Path?, write: fn(edit Sheet, [Combination], [Mark]) fails E) {
  stated_marks = TopMarks.parse(inputs.top_marks)
  stated_merges = Merges.parse(inputs.merges)
  var (sheet, definitions) = read_scores_and_definitions(inputs, out)
  marks = stated_marks.of_each(sheet.subjects)
  stated_merges.apply(edit sheet)
  var rounds = List<List<Appeal>>()
  for file in inputs.appeals {
    appeals_csv = read_input(file, out)
    rounds.push(appeals.parse_all(appeals_csv, sheet) catch e { fail mistake_in(file, e) })
  }

  appeals.apply(rounds, edit sheet)
  if top_marks.first_above(sheet, marks) is some(excess) {
    fail blame(excess, sheet, inputs, rounds)
  }

  combinations = combination.parse_all(definitions, sheet) catch e {
    fail mistake_in(inputs.combinations, e)
  }

  write(edit sheet, combinations, marks)
}

fn run_standings(inputs: Inputs, out: Path?) {
  with_exam(inputs, out, (edit sheet, combinations, _) => {
    ranked = ranking.rank_all(sheet, combinations)
    output.write_long_table(
      out,
      standings.header(combinations),
      sheet.blocks.size,
      (block, edit buffer) => {
        standings.rows(sheet, combinations, ranked, block, edit buffer)
      },
    )
  })
}

fn run_cutoffs(inputs: Inputs, options: CutoffsOptions, out: Path?) {
  with_exam(inputs, out, (edit sheet, combinations, _) => {
    if options.province is some(name) {
      narrowing.keep_province(edit sheet, find_province(sheet, name))
    }

    found = cutoffs.find_all(sheet, combinations, options.places)
    rows = cutoffs_table.rows(sheet, combinations, options.places, found)
    output.write_short_table(out, cutoffs_table.header, rows)
  })
}

fn find_province(sheet: Sheet, name: Str) -> Size {
  sheet.provinces.find_where(known => known == name)
    else fail wrong_option("no candidate is from the province {name}")
}

fn run_admit(inputs: Inputs, options: AdmitOptions, out: Path?) {
  with_exam(inputs, out, (edit sheet, combinations, marks) => {
    (programmes_csv, choices_csv) =
      (read_input(options.programmes, out), read_input(options.choices, out))
    programmes = programme.parse_all(programmes_csv, sheet, combinations, marks) catch e {
      fail mistake_in(options.programmes, e)
    }

    lists = choices.parse_all(choices_csv, sheet, programmes) catch e {
      fail mistake_in(options.choices, e)
    }

    admit_and_write(Contest { sheet, programmes, choices: lists }, options.by_programme, out)
  })
}

fn admit_and_write(contest: Contest, by_programme: Bool, out: Path?) {
  admissions = admission.admit(contest)
  if by_programme {
    rows = admission_tables.programme_rows(contest, admissions)
    return output.write_short_table(out, admission_tables.programmes_header, rows)
  }

  header = admission_tables.candidates_header
  output.write_long_table(out, header, contest.sheet.blocks.size, (block, edit buffer) => {
    buffer = admission_tables.candidate_rows(contest, admissions, block)
    buffer.size
  })
}

fn run_generate(options: GenerateOptions, out: Path?) {
  block_rows = 1024
  count = Int(options.candidates)
  output.write_long_table(
    out,
    made_up.header(),
    count.ceil_div(block_rows),
    (block, edit buffer) => {
      buffer = made_up.rows(options.seed, block * block_rows, min((block + 1) * block_rows, count))
      buffer.size
    },
  )
}

fn run(options: Options) {
  cores.use_huge_pages()
  if options.threads is some(threads) { cores.at_most(threads) }
  out = options.out?.path()
  match options.command {
    :standings(inputs) => run_standings(inputs, out)
    :cutoffs(inputs, own) => run_cutoffs(inputs, own, out)
    :admit(inputs, own) => run_admit(inputs, own, out)
    :generate(own) => run_generate(own, out)
  }
}

fn report(exit_code: u8, message: Str) -> u8 {
  io.report(exit_code, "ranks: {system.unquoted_line(message)}")
}

fn main() -> u8 {
  options = cli.read<Options>("ranks", reject_repeats: true) catch e { return cli.report(e) }
  run(options) catch e {
    return match e {
      Refusal(refused) => report(refused.cause.exit_code, refused.message)
      io.Error(reason) => report(3, "couldn't write the results: {reason.unquoted()}")
    }
  }

  0
}
