// What the tests in end_to_end/ share. They run the real main on a simulated machine.
import file_details
import random { Rng }
import server/scenarios {
  CommandResult, check_all_or_nothing, main_host, read_file, run_command, write_file,
}
import ./plain { Admitted, Exam }
import ./samples { Files }

pub const example_scores: [u8] = embed "../examples/scores.csv"
const example_combinations: [u8] = embed "../examples/combinations.txt"
const example_appeals: [u8] = embed "../examples/appeals.csv"
const example_programmes: [u8] = embed "../examples/programmes.csv"
const example_choices: [u8] = embed "../examples/choices.csv"

pub const admit_command = "admit scores rules programmes choices"

pub const programmes_header = "programme,combination,places,floor,province\n"

pub const three_scores =
  "id,province,math,physics,english\n" + "001,Hanoi,9,8,70\n002,Hue,8,9,\n003,Hue,8.5,10,100\n"

pub const unordered_scores =
  "id,province,math\n30,Hue,10\n7,Hanoi,6\n12,Ha Tay,\n4,Hanoi,9\n21,Ha Tay,7\n"

// Runs a scene on a machine that has the files in examples/. The combinations are in `rules`.
pub fn with_tool(scene: fn()) {
  scenarios.run(main, autostart: false, () => {
    write_file("scores", example_scores)
    write_file("rules", example_combinations)
    write_file("appeals", example_appeals)
    write_file("programmes", example_programmes)
    write_file("choices", example_choices)
    scene()
  })
}

// The same, with a drawn exam's scores, combinations and appeals.
pub fn with_drawn(files: Files, scene: fn()) {
  with_tool(() => {
    write_file("scores", files.scores)
    write_file("rules", files.combinations)
    write_file("appeals", files.appeals)
    scene()
  })
}

// Draws and writes some programmes and choices. Returns what the plain version makes of them.
pub fn write_drawn_choices(edit rng: Rng, exam: Exam, rules: Str) -> Admitted {
  (programmes, lists) = samples.programmes_and_choices(edit rng, exam, rules)
  write_file("programmes", programmes)
  write_file("choices", lists)
  exam.admit(rules, programmes, lists)
}

// Shares the lines of the appeals among some files, in order, and returns the options that name
// them.
pub fn write_rounds(appeals: Str, count: Size) -> Text {
  lines = appeals.lines()[1..]
  var options = ""
  for round in 0..count {
    share = lines[round * lines.size / count..(round + 1) * lines.size / count]
    write_file("round{round}", "id,subject,score\n" + share.map(line => "{line}\n").join(""))
    options.add(" --appeals round{round}")
  }

  options
}

pub fn refused(exit_code: Int, message: Str) -> CommandResult {
  CommandResult { exit_code, stderr: "ranks: {message}\n" }
}

pub fn cut_short(file: Str) -> CommandResult {
  refused(1, "{file}: the file may have been cut short. If it's whole, add a line break at its end")
}

test "a run that's refused says why, and leaves the files as they were" with scenarios {
  with_tool(() => {
    write_file("results", "earlier")
    write_file("twice", "id,province,math\n1,Hue,1\n1,Hue,2\n")
    write_file("typo", "A = math\nB = maths\n")
    expect run_command("standings twice rules -o results")
      == refused(1, "twice: candidate 1 is listed twice")
    expect run_command("standings scores typo -o results")
      == refused(1, "typo:2: the scores have no subject maths")
    expect run_command("standings scores rules --appeals typo -o results")
      == refused(1, "typo:1: expected the header id,subject,score")
    expect run_command("standings scores rules --appeals appeals -o appeals")
      == refused(2, "--out would replace the input appeals")
    expect run_command("standings lost rules -o results")
      == refused(2, "lost: no such file or folder")
    expect run_command("standings scores rules -o ./scores")
      == refused(2, "--out would replace the input scores")
    expect run_command("standings scores rules -o results --threads 0").exit_code == 2
    expect run_command("standings scores rules -o nowhere/results").exit_code == 3
    expect read_file("results") == "earlier" and read_file("scores") == example_scores.utf8()
  })
}

test "scores that may not be read aren't blamed on the results" with scenarios {
  with_tool(() => {
    write_file("results", "earlier")
    main_host().edit_disk(disk => disk.denied.push("scores"))
    expect run_command("standings scores rules -o results")
      == refused(2, "scores: access is denied")
  })
}

type Trouble = no_folder | is_folder | below_a_file | denied | loop_of_links

// Returns a path that can be neither read nor written.
fn path_with(trouble: Trouble) -> Text {
  match trouble {
    :no_folder => return "nowhere/bad"
    :below_a_file => return "rules/bad"
    :is_folder => write_file("bad/inside", "")
    :denied => main_host().edit_disk(disk => disk.denied.push("bad"))
    :loop_of_links => file_details.make_symlink("bad", "bad")
  }

  "bad"
}

test "any input that can't be read ends the run with 2, and is named" with scenarios {
  (trouble, position) = (each(Trouble.all), each(0..3))
  (command, out) = (each("standings", "cutoffs --places 2"), each("", " -o results"))
  with_tool(() => {
    write_file("results", "earlier")
    var files: List<Text> = ["scores", "rules", "appeals"]
    files[position] = path_with(trouble)
    ended = run_command("{command} {files[0]} {files[1]} --appeals {files[2]}{out}")
    expect ended.exit_code == 2 and ended.stderr.starts_with("ranks: {files[position]}: ")
    expect ended.stdout == "" and read_file("results") == "earlier"
  })
}

test "any --out that can't be written ends the run with 3, and is named" with scenarios {
  trouble = each(Trouble.all)
  command =
    each("standings scores rules", "cutoffs scores rules --places 2", admit_command, "generate")
  with_tool(() => {
    out = path_with(trouble)
    ended = run_command("{command} -o {out}")
    expect ended.exit_code == 3
    expect ended.stderr.starts_with("ranks: couldn't write the results: {out}")
  })
}

test "an option that takes one value is refused if it's given twice" with scenarios {
  with_tool(() => {
    expect run_command("standings scores rules --threads 1 --threads 2")
      == refused(2, "--threads was given twice (see --help)")
    expect run_command("cutoffs scores rules --places 1 --province Hue --province Hanoi")
      == refused(2, "--province was given twice (see --help)")
    expect run_command("-o first standings scores rules --out second")
      == refused(2, "--out was given twice (see --help)")
    expect read_file("first") is none and read_file("second") is none
  })
}

test "after a kill, a power cut or a failing disk, the results are all old or all new"
    with scenarios {
  command = each(
    "standings scores rules",
    "cutoffs --places 2 scores rules",
    admit_command,
    "{admit_command} --by-programme",
  )
  with_tool(() => {
    write_file("results", "earlier")
    check_all_or_nothing("{command} --out results")
  })
}

test "large results are all old or all new too, though they're saved in pieces" with scenarios {
  // The scores are read in pieces, and the standings are longer than one aligned write.
  scores = List.filled_by(150, at => "{at.zero_pad(2000)},Hue,{at % 10}\n").join("")
  with_tool(() => {
    write_file("scores", "id,province,math\n{scores}")
    write_file("rules", "A = math")
    write_file("results", "earlier")
    check_all_or_nothing("standings scores rules --out results")
    expect run_command("standings scores rules --out results") == CommandResult {}
    expect read_file("results") == Exam.parse("id,province,math\n{scores}").standings("A = math")
  })
}

test "--out can't replace scores that are large enough to be read in pieces" with scenarios {
  scores = "id,province,math\n" + List.filled_by(150, at => "{at.zero_pad(2000)},Hue,1\n").join("")
  with_tool(() => {
    write_file("scores", scores)
    write_file("rules", "A = math")
    expect run_command("standings scores rules --out scores")
      == refused(2, "--out would replace the input scores")
    expect read_file("scores") == scores
  })
}

test "a wrong option's message has the name that's wrong" with scenarios {
  (options, message) = each(
    (
      "--merge-province 'Ha Tay=hanoi'",
      "after --merge-province, one province is spelled \"Hanoi\" for candidate 7, "
        + "and \"hanoi\" for candidate 12",
    ),
    ("--top-mark latin=10", "--top-mark names latin, but the scores have no such subject"),
    ("--appeals appeals --out appeals", "--out would replace the input appeals"),
  )
  with_tool(() => {
    write_file("scores", unordered_scores)
    write_file("rules", "M = math\n")
    write_file("appeals", "id,subject,score\n12,math,8.125\n4,math,\n")
    expect run_command("standings scores rules {options}") == refused(2, message)
  })
}
