// What the tests in end_to_end/ share. They run the real main on a simulated machine.
import random { Rng }
import server/scenarios { CommandResult, write_file }
import ./plain { Admitted, Exam }
import ./samples { Files }

pub const example_scores: [u8] = embed "../examples/scores.csv"
const example_combinations: [u8] = embed "../examples/combinations.txt"
const example_appeals: [u8] = embed "../examples/appeals.csv"
const example_programmes: [u8] = embed "../examples/programmes.csv"
const example_choices: [u8] = embed "../examples/choices.csv"

pub const admit_command = "admit scores rules programmes choices"

pub const programmes_header = "programme,combination,places,floor,province\n"

pub const three_scores =
  "id,province,math,physics,english\n" + "001,Hanoi,9,8,70\n002,Hue,8,9,\n003,Hue,8.5,10,100\n"

pub const unordered_scores =
  "id,province,math\n30,Hue,10\n7,Hanoi,6\n12,Ha Tay,\n4,Hanoi,9\n21,Ha Tay,7\n"

// Runs a scene on a machine that has the files in examples/. The combinations are in `rules`.
pub fn with_tool(scene: fn()) {
  scenarios.run(main, autostart: false, () => {
    write_file("scores", example_scores)
    write_file("rules", example_combinations)
    write_file("appeals", example_appeals)
    write_file("programmes", example_programmes)
    write_file("choices", example_choices)
    scene()
  })
}

// The same, with a drawn exam's scores, combinations and appeals.
pub fn with_drawn(files: Files, scene: fn()) {
  with_tool(() => {
    write_file("scores", files.scores)
    write_file("rules", files.combinations)
    write_file("appeals", files.appeals)
    scene()
  })
}

// Draws and writes some programmes and choices. Returns what the plain version makes of them.
pub fn write_drawn_choices(edit rng: Rng, exam: Exam, rules: Str) -> Admitted {
  (programmes, lists) = samples.programmes_and_choices(edit rng, exam, rules)
  write_file("programmes", programmes)
  write_file("choices", lists)
  exam.admit(rules, programmes, lists)
}

// Shares the lines of the appeals among some files, in order, and returns the options that name
// them.
pub fn write_rounds(appeals: Str, count: Size) -> Text {
  lines = appeals.lines()[1..]
  var options = ""
  for round in 0..count {
    share = lines[round * lines.size / count..(round + 1) * lines.size / count]
    write_file("round{round}", "id,subject,score\n" + share.map(line => "{line}\n").join(""))
    options.add(" --appeals round{round}")
  }

  options
}

pub fn refused(exit_code: Int, message: Str) -> CommandResult {
  CommandResult { exit_code, stderr: "ranks: {message}\n" }
}

pub fn cut_short(file: Str) -> CommandResult {
  refused(1, "{file}: the file may have been cut short. If it's whole, add a line break at its end")
}
