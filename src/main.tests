// What the tests in end_to_end/ share. They run the real main on a simulated machine.
import file_details
import random { Rng }
import server/scenarios {
  CommandResult, check_all_or_nothing, main_host, read_file, run_command, write_file,
}
import ./model
import ./numbers { Thousandths }
import ./plain { Admitted, Exam }
import ./reader { Score }
import ./samples { Files }

pub const example_scores: [u8] = embed "../examples/scores.csv"
const example_combinations: [u8] = embed "../examples/combinations.txt"
const example_appeals: [u8] = embed "../examples/appeals.csv"
const example_programmes: [u8] = embed "../examples/programmes.csv"
const example_choices: [u8] = embed "../examples/choices.csv"

pub const admit_command = "admit scores rules programmes choices"

pub const programmes_header = "programme,combination,places,floor,province\n"

pub const three_scores =
  "id,province,math,physics,english\n" + "001,Hanoi,9,8,70\n002,Hue,8,9,\n003,Hue,8.5,10,100\n"

pub const unordered_scores =
  "id,province,math\n30,Hue,10\n7,Hanoi,6\n12,Ha Tay,\n4,Hanoi,9\n21,Ha Tay,7\n"

// Runs a scene on a machine that has the files in examples/. The combinations are in `rules`.
pub fn with_tool(scene: fn()) {
  scenarios.run(main, autostart: false, () => {
    write_file("scores", example_scores)
    write_file("rules", example_combinations)
    write_file("appeals", example_appeals)
    write_file("programmes", example_programmes)
    write_file("choices", example_choices)
    scene()
  })
}

// The same, with a drawn exam's scores, combinations and appeals.
pub fn with_drawn(files: Files, scene: fn()) {
  with_tool(() => {
    write_file("scores", files.scores)
    write_file("rules", files.combinations)
    write_file("appeals", files.appeals)
    scene()
  })
}

// Draws and writes some programmes and choices. Returns what the plain version makes of them.
pub fn write_drawn_choices(edit rng: Rng, exam: Exam, rules: Str) -> Admitted {
  (programmes, lists) = samples.programmes_and_choices(edit rng, exam, rules)
  write_file("programmes", programmes)
  write_file("choices", lists)
  exam.admit(rules, programmes, lists)
}

// Shares the lines of the appeals among some files, in order, and returns the options that name
// them.
pub fn write_rounds(appeals: Str, count: Size) -> Text {
  lines = appeals.lines()[1..]
  var options = ""
  for round in 0..count {
    share = lines[round * lines.size / count..(round + 1) * lines.size / count]
    write_file("round{round}", "id,subject,score\n" + share.map(line => "{line}\n").join(""))
    options.add(" --appeals round{round}")
  }

  options
}

pub fn refused(exit_code: Int, message: Str) -> CommandResult {
  CommandResult { exit_code, stderr: "ranks: {message}\n" }
}

pub fn cut_short(file: Str) -> CommandResult {
  refused(1, "{file}: the file may have been cut short. If it's whole, add a line break at its end")
}

test "a run that's refused says why, and leaves the files as they were" with scenarios {
  with_tool(() => {
    write_file("results", "earlier")
    write_file("twice", "id,province,math\n1,Hue,1\n1,Hue,2\n")
    write_file("typo", "A = math\nB = maths\n")
    expect run_command("standings twice rules -o results")
      == refused(1, "twice: candidate 1 is listed twice")
    expect run_command("standings scores typo -o results")
      == refused(1, "typo:2: the scores have no subject maths")
    expect run_command("standings scores rules --appeals typo -o results")
      == refused(1, "typo:1: expected the header id,subject,score")
    expect run_command("standings scores rules --appeals appeals -o appeals")
      == refused(2, "--out would replace the input appeals")
    expect run_command("standings lost rules -o results")
      == refused(2, "lost: no such file or folder")
    expect run_command("standings scores rules -o ./scores")
      == refused(2, "--out would replace the input scores")
    expect run_command("standings scores rules -o results --threads 0").exit_code == 2
    expect run_command("standings scores rules -o nowhere/results").exit_code == 3
    expect read_file("results") == "earlier" and read_file("scores") == example_scores.utf8()
  })
}

test "one province in two spellings is refused, even outside the --province" with scenarios {
  with_tool(() => {
    write_file("rules", "M = math\n")
    write_file("scores", "id,province,math\n001,Hu\u{1ebf},9\n002,Hue\u{302}\u{301},3\n")
    expect run_command("standings scores rules") == refused(
      1,
      "scores: one province is spelled \"Hu\u{1ebf}\" for candidate 001, "
        + "and \"Hue\u{302}\u{301}\" for candidate 002",
    )

    write_file(
      "scores",
      "id,province,math\n001,Hue,9\n002,Ha Noi,7\n003,Ha Noi,6\n004,ha\u{a0} noi,3\n",
    )
    expect run_command("cutoffs scores rules --places 1 --province Hue") == refused(
      1,
      "scores: one province is spelled \"Ha Noi\" for candidate 002, "
        + "and \"ha\u{a0} noi\" for candidate 004",
    )
  })
}

test "accents tell provinces apart, and --province matches exactly" with scenarios {
  with_tool(() => {
    write_file("rules", "M = math")
    write_file("scores", "id,province,math\n001,Hue,9\n002,Huế,3\n003,Huế,5\n")
    expect run_command("standings scores rules") == CommandResult {
      stdout: "id,province,M_total,M_national,M_provincial\n"
        + "001,Hue,9.00,1,1\n002,Huế,3.00,3,2\n003,Huế,5.00,2,1\n",
    }

    expect run_command("cutoffs scores rules --places 1 --province hue")
      == refused(2, "no candidate is from the province hue")
  })
}

test "a second header isn't ranked, though its subjects look like scores" with scenarios {
  with_tool(() => {
    write_file("rules", "A = 101 + 102\n")
    write_file("scores", "id,province,101,102\n1,Hue,9,8\nid,province,102,101\n2,Hanoi,7,8\n")
    expect run_command("cutoffs scores rules --places 1")
      == refused(1, "scores:3: the header is repeated")
  })
}

test "a candidate isn't counted twice for a space that can't be seen" with scenarios {
  id = each("\u{feff}004", "004\u{a0}")
  with_tool(() => {
    write_file("scores", concat([example_scores, "{id},Hanoi,10,9.25,0\n"]))
    expect run_command("cutoffs scores rules --places 2")
      == refused(1, "scores:7: the id has white space in it that isn't an ordinary space")
  })
}

test "ids are otherwise compared exactly, and a file may start with a byte-order mark"
    with scenarios {
  with_tool(() => {
    write_file(
      "scores",
      "\u{feff}id,province,math,physics\n004,Ha\u{a0}Noi,7.01,8.13\n4,Hue,9.99,0.37\n"
        + "id,Hue,,6.42\nB 17,province,5.55,7.14\n003,Hue,8.08,9.5\n",
    )
    write_file("rules", "A = math + physics; math\n")
    write_file(
      "math",
      "id,subject,score\nB 17,math,8.01\n003,math,\n004,math,7.02\nid,math,8.73\n4,math,1.11\n",
    )
    write_file("later", "id,subject,score\n4,physics,6.42\n4,math,8.73\n")
    expect run_command("standings scores rules --appeals math --appeals later") == CommandResult {
      stdout: "id,province,A_total,A_national,A_provincial\n004,Ha\u{a0}Noi,15.15,4,1\n"
        + "4,Hue,15.15,1,1\nid,Hue,15.15,1,1\nB 17,province,15.15,3,1\n003,Hue,,,\n",
    }
  })
}

test "appeals or scores that were cut short are refused" with scenarios {
  with_tool(() => {
    write_file("rules", "A = math + physics; math\n")
    write_file("scores", three_scores)
    write_file("appeals", "id,subject,score\n002,physics,")
    expect run_command("standings scores rules --appeals appeals") == cut_short("appeals")
    write_file("scores", three_scores.trim_suffix("0\n"))
    expect run_command("cutoffs scores rules --places 1") == cut_short("scores")
  })
}

// Cuts a file at each of the sizes. Unless the cut leaves only whole lines and blanks, it has to be
// refused, and otherwise it has to give what those lines do.
fn check_cuts(command: Str, file: Str, text: [u8], sizes: [Int]) {
  for size in sizes {
    kept = text[..size]
    lines = kept[..(kept.find_last('\n') else -1) + 1]
    write_file(file, kept)
    ended = run_command(command)
    if kept[lines.size..].all(byte => byte is ' ' | '\t' | '\r') {
      write_file(file, lines)
      expect ended.exit_code == 0 and ended == run_command(command)
    } else {
      expect ended == cut_short(file)
    }
  }
}

test "wherever a file is cut, no part of a line is ranked" with scenarios {
  command = each("standings", "cutoffs --places 2")
  (file, text) = each(
    ("scores", "\u{feff}id,province,math\r\n001,Huế,9.25 \r\n\r\n \t002,Huế,\n003,Hà Nội,10\n \n"),
    ("appeals", "id,subject,score\n002,math,9.25\r\n\n 001,math,\n\t\r\n"),
  )
  with_tool(() => {
    write_file("rules", "A = math")
    if file == "scores" { write_file("appeals", "id,subject,score\n") }

    // A file that's empty, or has only a byte-order mark, is refused for its header.
    sizes = List.filled_by(text.size - 3, at => at + 4)
    check_cuts("{command} scores rules --appeals appeals", file, text, sizes)
  })
}

test "no part of a line is ranked when scores that were cut short are read in pieces"
    with scenarios {
  scores = List.filled_by(70, at => "{at.zero_pad(2000)},Hue,9.25\r\n").join("")
  text = "id,province,math\n{scores} \n"
  with_tool(() => {
    write_file("rules", "A = math")
    sizes = List.filled_by(16, lost => text.size - lost)
    check_cuts("cutoffs scores rules --places 70", "scores", text, sizes)
  })
}

test "a score above its top mark is refused, unless an appeal puts it right" with scenarios {
  marks = each("--top-mark 10 --top-mark english=100", "--top-mark english=100 --top-mark 10")
  with_tool(() => {
    write_file("rules", "A = math + physics; math\n")
    write_file("scores", three_scores.replace("8.5", "85"))
    write_file("first", "id,subject,score\n003,math,8.5\n002,physics,92.5\n")
    write_file("second", "id,subject,score\n002,physics,9.25\n")
    command = "standings scores rules {marks}"
    expect run_command(command)
      == refused(1, "scores: candidate 003 has 85.00 in math, above its top mark of 10.00")
    expect run_command("{command} --appeals first")
      == refused(1, "first:3: candidate 002 has 92.50 in physics, above its top mark of 10.00")
    expect run_command("{command} --appeals first --appeals second") == CommandResult {
      stdout: "id,province,A_total,A_national,A_provincial\n"
        + "001,Hanoi,17.00,3,1\n002,Hue,17.25,2,2\n003,Hue,18.50,1,1\n",
    }
  })
}

test "a top mark applies outside the --province, and in a subject that no combination uses"
    with scenarios {
  with_tool(() => {
    write_file("rules", "A = math + physics; math\n")
    write_file("scores", three_scores)
    write_file("appeals", "id,subject,score\n001,english,100.001\n")
    write_file("results", "earlier")
    options = "--places 1 --province Hue --top-mark english=100 --appeals appeals -o results"
    expect run_command("cutoffs scores rules {options}")
      == refused(1, "appeals:2: candidate 001 has 100.001 in english, above its top mark of 100.00")
    expect read_file("results") == "earlier"
  })
}

test "a score above its top mark is blamed on its last appeal" with scenarios {
  with_tool(() => {
    write_file("first", "id,subject,score\n002,math,11\n")
    write_file("second", "id,subject,score\n002,math,12\n002,math,13\n002,physics,1\n003,math,1\n")
    write_file("third", "id,subject,score\n001,math,1\n")
    rounds = "--appeals first --appeals second --appeals third"
    expect run_command("standings scores rules --top-mark 10 {rounds}")
      == refused(1, "second:3: candidate 002 has 13.00 in math, above its top mark of 10.00")
  })
}

test "a wrong --top-mark ends the run with 2, whatever the scores are" with scenarios {
  command = each("standings scores rules", "cutoffs scores rules --places 1", admit_command)
  marks = each("ten", "-1", "math=", "latin=10", "math=9 --top-mark math=9", "9 --top-mark 9")
  with_tool(() => {
    ended = run_command("{command} --top-mark english=1 --top-mark {marks}")
    expect ended.exit_code == 2 and ended.stdout == "" and ended.stderr.contains("mark")
  })
}

test "top marks refuse just what the plain version does, and change no result" (seed: Int, size: u8)
    with scenarios {
  files = samples.files(seed, size)
  exam = files.appealed_exam()
  var rng = random.new(seed)

  // Any subject that has no mark of its own may get one of the others, as the general mark.
  var marks = samples.top_marks(edit rng, exam), options = List<Text>()
  general = if rng.chance(0.5) { marks[rng.below(marks.size)] } else { none }
  if general is some(mark) { options.push("--top-mark {model.decimal(Int(mark) * 1000)}") }
  for subject, name in exam.subjects {
    if marks[subject] is some(mark) {
      options.push("--top-mark {name}={model.decimal(Int(mark) * 1000)}")
    } else {
      marks[subject] = general
    }
  }

  rng.shuffle(edit options)
  with_drawn(files, () => {
    command = each("standings scores rules", "cutoffs scores rules --places 3")
      + write_rounds(files.appeals, 2)
    ended = run_command("{command} {options.join(" ")}")
    if exam.first_above(marks) is some(message) {
      expect ended.exit_code == 1 and ended.stdout == "" and ended.stderr.ends_with(": {message}\n")
    } else {
      expect ended.exit_code == 0 and ended == run_command(command)
    }
  })
}

test "scores that may not be read aren't blamed on the results" with scenarios {
  with_tool(() => {
    write_file("results", "earlier")
    main_host().edit_disk(disk => disk.denied.push("scores"))
    expect run_command("standings scores rules -o results")
      == refused(2, "scores: access is denied")
  })
}

type Trouble = no_folder | is_folder | below_a_file | denied | loop_of_links

// Returns a path that can be neither read nor written.
fn path_with(trouble: Trouble) -> Text {
  match trouble {
    :no_folder => return "nowhere/bad"
    :below_a_file => return "rules/bad"
    :is_folder => write_file("bad/inside", "")
    :denied => main_host().edit_disk(disk => disk.denied.push("bad"))
    :loop_of_links => file_details.make_symlink("bad", "bad")
  }

  "bad"
}

test "any input that can't be read ends the run with 2, and is named" with scenarios {
  (trouble, position) = (each(Trouble.all), each(0..3))
  (command, out) = (each("standings", "cutoffs --places 2"), each("", " -o results"))
  with_tool(() => {
    write_file("results", "earlier")
    var files: List<Text> = ["scores", "rules", "appeals"]
    files[position] = path_with(trouble)
    ended = run_command("{command} {files[0]} {files[1]} --appeals {files[2]}{out}")
    expect ended.exit_code == 2 and ended.stderr.starts_with("ranks: {files[position]}: ")
    expect ended.stdout == "" and read_file("results") == "earlier"
  })
}

test "any --out that can't be written ends the run with 3, and is named" with scenarios {
  trouble = each(Trouble.all)
  command =
    each("standings scores rules", "cutoffs scores rules --places 2", admit_command, "generate")
  with_tool(() => {
    out = path_with(trouble)
    ended = run_command("{command} -o {out}")
    expect ended.exit_code == 3
    expect ended.stderr.starts_with("ranks: couldn't write the results: {out}")
  })
}

test "an option that takes one value is refused if it's given twice" with scenarios {
  with_tool(() => {
    expect run_command("standings scores rules --threads 1 --threads 2")
      == refused(2, "--threads was given twice (see --help)")
    expect run_command("cutoffs scores rules --places 1 --province Hue --province Hanoi")
      == refused(2, "--province was given twice (see --help)")
    expect run_command("-o first standings scores rules --out second")
      == refused(2, "--out was given twice (see --help)")
    expect read_file("first") is none and read_file("second") is none
  })
}

test "after a kill, a power cut or a failing disk, the results are all old or all new"
    with scenarios {
  command = each(
    "standings scores rules",
    "cutoffs --places 2 scores rules",
    admit_command,
    "{admit_command} --by-programme",
  )
  with_tool(() => {
    write_file("results", "earlier")
    check_all_or_nothing("{command} --out results")
  })
}

test "large results are all old or all new too, though they're saved in pieces" with scenarios {
  // The scores are read in pieces, and the standings are longer than one aligned write.
  scores = List.filled_by(150, at => "{at.zero_pad(2000)},Hue,{at % 10}\n").join("")
  with_tool(() => {
    write_file("scores", "id,province,math\n{scores}")
    write_file("rules", "A = math")
    write_file("results", "earlier")
    check_all_or_nothing("standings scores rules --out results")
    expect run_command("standings scores rules --out results") == CommandResult {}
    expect read_file("results") == Exam.parse("id,province,math\n{scores}").standings("A = math")
  })
}

test "--out can't replace scores that are large enough to be read in pieces" with scenarios {
  scores = "id,province,math\n" + List.filled_by(150, at => "{at.zero_pad(2000)},Hue,1\n").join("")
  with_tool(() => {
    write_file("scores", scores)
    write_file("rules", "A = math")
    expect run_command("standings scores rules --out scores")
      == refused(2, "--out would replace the input scores")
    expect read_file("scores") == scores
  })
}

fn out_of_reach(line: Int, name: Str, floor: Str, most: Str) -> CommandResult {
  refused(
    1,
    "programmes:{line}: programme {name} has a floor of {floor}, "
      + "but the top marks only add up to {most}",
  )
}

test "a floor above the sum of the top marks is refused" with scenarios {
  with_tool(() => {
    write_file("programmes", programmes_header + "Law,D,1,,\nMedicine,A,1,185,\n")
    write_file("choices", "id,choices\n001,Medicine;Law\n004,Medicine\n005,Law\n")
    expect run_command("{admit_command} --top-mark 10")
      == out_of_reach(3, "Medicine", "185.00", "20.00")
  })
}

test "a floor is checked against the added subjects' top marks, if they all have one"
    with scenarios {
  command = "{admit_command} --top-mark english=100 --top-mark math=10"
  offered = programmes_header + "Law,D,2,160,\nMedicine,A,1,185,\nTeaching,D,1,,\n"
  with_tool(() => {
    write_file(
      "scores",
      "id,province,math,physics,english\n001,Hanoi,10,8,100\n002,Hue,10,9,99.99\n003,Hue,8,9,65\n",
    )
    write_file("rules", "A = math + physics; math\nD = math + 1.5*english; physics\n")
    write_file("programmes", offered)
    write_file("choices", "id,choices\n001,Law\n002,Medicine;Law;Teaching\n003,Teaching\n")
    expect run_command(command) == CommandResult {
      stdout: "id,province,programme,choice,total\n"
        + "001,Hanoi,Law,1,160.00\n002,Hue,Teaching,3,159.985\n003,Hue,,,\n",
    }

    // This one has no places, and no applicants.
    write_file("programmes", offered + "Languages,D,0,160.001,\n")
    expect run_command("{command} --by-programme")
      == out_of_reach(5, "Languages", "160.001", "160.00")
  })
}

test "a floor is refused just if it's above the top total, and otherwise nothing changes" (
  seed: Int,
  size: u8,
) with scenarios {
  files = samples.files(seed, size % 16)
  var exam = Exam.parse(files.scores), rng = random.new(seed)

  // No score is above its mark, so only a floor can be refused.
  var marks = List<Score>(), options = ""
  for subject, name in exam.subjects {
    highest = exam.candidates.filter_map(candidate => candidate.scores[subject]).max() else 0
    marks.push(if rng.chance(0.8) { Thousandths.of(highest + rng.below(3)) } else { none })
    if marks[subject] is some(mark) {
      options.add(" --top-mark {name}={model.decimal(Int(mark) * 1000)}")
    }
  }

  var offered = programmes_header + "", refusal: CommandResult? = none
  for at in 0..files.combinations.lines().size {
    top = exam.top_total(files.combinations, "C{at}", marks)
    near_top = (top else Int.max_value()) / 1000 + rng.below(3) - 1
    floor = near_top.clamp(0, 999_999_999) * 1000
    offered.add("P{at},C{at},{rng.below(2)},{model.decimal(floor)},\n")
    if refusal is none and top is some(most) and floor > most {
      refusal = out_of_reach(at + 2, "P{at}", model.decimal(floor), model.decimal(most))
    }
  }

  choices = "id,choices\n" + exam.candidates.map(candidate => "{candidate.id},P0\n").join("")
  admitted = exam.admit(files.combinations, offered, choices).by_candidate
  with_drawn(files, () => {
    write_file("programmes", offered)
    write_file("choices", choices)
    expect run_command(admit_command + options) == (refusal else CommandResult { stdout: admitted })
  })
}

test "a name that can't be read is refused" with scenarios {
  with_tool(() => {
    ended = run_command("standings scores rules --merge-province Hue=X\u{85}Y")
    expect ended.exit_code == 2
      and ended.stdout == ""
      and ended.stderr.contains("control character")
    write_file("scores", example_scores.replace("003,Hue", "003,\u{a0}"))
    expect run_command("standings scores rules") == refused(1, "scores:4: the province is missing")
  })
}

const unreadable_names: List<Text> = ["x\u{80}", "\u{9f}x", "\u{a0}", "\u{200b} \u{3000}"]

test "every kind of name in a file has to be readable" with scenarios {
  name = each(unreadable_names)
  (file, text, line, what) = each(
    ("scores", "id,province,math\n{name},Hue,1\n", 2, "id"),
    ("scores", "id,province,math\n1,{name},1\n", 2, "province"),
    ("scores", "id,province,math,{name}\n", 1, "subject"),
    ("rules", "{name} = math\n", 1, "combination's name"),
    ("programmes", "{programmes_header}{name},A,1,,\n", 2, "programme's name"),
    ("programmes", "{programmes_header}Law,A,1,,{name}\n", 2, "province"),
  )
  with_tool(() => {
    write_file(file, text)
    expect run_command(admit_command) == refused(1, "{file}:{line}: the {what} {fault_of(name)}")
  })
}

test "both names in a merge have to be readable" with scenarios {
  name = each(unreadable_names)
  (option, which) = each(("{name}=Hue", "old"), ("Hue={name}", "new"))
  with_tool(() => {
    ended = run_command("standings scores rules --merge-province '{option}'")
    expect ended.exit_code == 2 and ended.stdout == ""
    expect ended.stderr.ends_with(": the {which} name {fault_of(name)}\n")
  })
}

fn fault_of(name: Str) -> Str {
  if name.has('x') { "has a quote, a comma or a control character in it" } else { "is missing" }
}

test "a wrong option's message has the name that's wrong" with scenarios {
  (options, message) = each(
    (
      "--merge-province 'Ha Tay=hanoi'",
      "after --merge-province, one province is spelled \"Hanoi\" for candidate 7, "
        + "and \"hanoi\" for candidate 12",
    ),
    ("--top-mark latin=10", "--top-mark names latin, but the scores have no such subject"),
    ("--appeals appeals --out appeals", "--out would replace the input appeals"),
  )
  with_tool(() => {
    write_file("scores", unordered_scores)
    write_file("rules", "M = math\n")
    write_file("appeals", "id,subject,score\n12,math,8.125\n4,math,\n")
    expect run_command("standings scores rules {options}") == refused(2, message)
  })
}
