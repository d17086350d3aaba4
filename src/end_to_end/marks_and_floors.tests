// --top-mark, which refuses a score that's above it and a floor that it puts out of reach.
import random
import server/scenarios { CommandResult, read_file, run_command, write_file }
import ../main {
  admit_command, programmes_header, refused, three_scores, with_drawn, with_tool, write_rounds,
}
import ../model
import ../numbers { Thousandths }
import ../plain { Exam }
import ../reader { Score }
import ../samples

test "a score above its top mark is refused, unless an appeal puts it right" with scenarios {
  marks = each("--top-mark 10 --top-mark english=100", "--top-mark english=100 --top-mark 10")
  with_tool(() => {
    write_file("rules", "A = math + physics; math\n")
    write_file("scores", three_scores.replace("8.5", "85"))
    write_file("first", "id,subject,score\n003,math,8.5\n002,physics,92.5\n")
    write_file("second", "id,subject,score\n002,physics,9.25\n")
    command = "standings scores rules {marks}"
    expect run_command(command)
      == refused(1, "scores: candidate 003 has 85.00 in math, above its top mark of 10.00")
    expect run_command("{command} --appeals first")
      == refused(1, "first:3: candidate 002 has 92.50 in physics, above its top mark of 10.00")
    expect run_command("{command} --appeals first --appeals second") == CommandResult {
      stdout: "id,province,A_total,A_national,A_provincial\n"
        + "001,Hanoi,17.00,3,1\n002,Hue,17.25,2,2\n003,Hue,18.50,1,1\n",
    }
  })
}

test "a top mark applies outside the --province, and in a subject that no combination uses"
    with scenarios {
  with_tool(() => {
    write_file("rules", "A = math + physics; math\n")
    write_file("scores", three_scores)
    write_file("appeals", "id,subject,score\n001,english,100.001\n")
    write_file("results", "earlier")
    options = "--places 1 --province Hue --top-mark english=100 --appeals appeals -o results"
    expect run_command("cutoffs scores rules {options}")
      == refused(1, "appeals:2: candidate 001 has 100.001 in english, above its top mark of 100.00")
    expect read_file("results") == "earlier"
  })
}

test "a score above its top mark is blamed on its last appeal" with scenarios {
  with_tool(() => {
    write_file("first", "id,subject,score\n002,math,11\n")
    write_file("second", "id,subject,score\n002,math,12\n002,math,13\n002,physics,1\n003,math,1\n")
    write_file("third", "id,subject,score\n001,math,1\n")
    rounds = "--appeals first --appeals second --appeals third"
    expect run_command("standings scores rules --top-mark 10 {rounds}")
      == refused(1, "second:3: candidate 002 has 13.00 in math, above its top mark of 10.00")
  })
}

test "a wrong --top-mark ends the run with 2, whatever the scores are" with scenarios {
  command = each("standings scores rules", "cutoffs scores rules --places 1", admit_command)
  marks = each("ten", "-1", "math=", "latin=10", "math=9 --top-mark math=9", "9 --top-mark 9")
  with_tool(() => {
    ended = run_command("{command} --top-mark english=1 --top-mark {marks}")
    expect ended.exit_code == 2 and ended.stdout == "" and ended.stderr.contains("mark")
  })
}

test "top marks refuse just what the plain version does, and change no result" (seed: Int, size: u8)
    with scenarios {
  files = samples.files(seed, size)
  exam = files.appealed_exam()
  var rng = random.new(seed)

  // Any subject that has no mark of its own may get one of the others, as the general mark.
  var marks = samples.top_marks(edit rng, exam), options = List<Text>()
  general = if rng.chance(0.5) { marks[rng.below(marks.size)] } else { none }
  if general is some(mark) { options.push("--top-mark {model.decimal(Int(mark) * 1000)}") }
  for subject, name in exam.subjects {
    if marks[subject] is some(mark) {
      options.push("--top-mark {name}={model.decimal(Int(mark) * 1000)}")
    } else {
      marks[subject] = general
    }
  }

  rng.shuffle(edit options)
  with_drawn(files, () => {
    command = each("standings scores rules", "cutoffs scores rules --places 3")
      + write_rounds(files.appeals, 2)
    ended = run_command("{command} {options.join(" ")}")
    if exam.first_above(marks) is some(message) {
      expect ended.exit_code == 1 and ended.stdout == "" and ended.stderr.ends_with(": {message}\n")
    } else {
      expect ended.exit_code == 0 and ended == run_command(command)
    }
  })
}

fn out_of_reach(line: Int, name: Str, floor: Str, most: Str) -> CommandResult {
  refused(
    1,
    "programmes:{line}: programme {name} has a floor of {floor}, "
      + "but the top marks only add up to {most}",
  )
}

test "a floor above the sum of the top marks is refused" with scenarios {
  with_tool(() => {
    write_file("programmes", programmes_header + "Law,D,1,,\nMedicine,A,1,185,\n")
    write_file("choices", "id,choices\n001,Medicine;Law\n004,Medicine\n005,Law\n")
    expect run_command("{admit_command} --top-mark 10")
      == out_of_reach(3, "Medicine", "185.00", "20.00")
  })
}

test "a floor is checked against the added subjects' top marks, if they all have one"
    with scenarios {
  command = "{admit_command} --top-mark english=100 --top-mark math=10"
  offered = programmes_header + "Law,D,2,160,\nMedicine,A,1,185,\nTeaching,D,1,,\n"
  with_tool(() => {
    write_file(
      "scores",
      "id,province,math,physics,english\n001,Hanoi,10,8,100\n002,Hue,10,9,99.99\n003,Hue,8,9,65\n",
    )
    write_file("rules", "A = math + physics; math\nD = math + 1.5*english; physics\n")
    write_file("programmes", offered)
    write_file("choices", "id,choices\n001,Law\n002,Medicine;Law;Teaching\n003,Teaching\n")
    expect run_command(command) == CommandResult {
      stdout: "id,province,programme,choice,total\n"
        + "001,Hanoi,Law,1,160.00\n002,Hue,Teaching,3,159.985\n003,Hue,,,\n",
    }

    // This one has no places, and no applicants.
    write_file("programmes", offered + "Languages,D,0,160.001,\n")
    expect run_command("{command} --by-programme")
      == out_of_reach(5, "Languages", "160.001", "160.00")
  })
}

test "a floor is refused just if it's above the top total, and otherwise nothing changes" (
  seed: Int,
  size: u8,
) with scenarios {
  files = samples.files(seed, size % 16)
  var exam = Exam.parse(files.scores), rng = random.new(seed)

  // No score is above its mark, so only a floor can be refused.
  var marks = List<Score>(), options = ""
  for subject, name in exam.subjects {
    highest = exam.candidates.filter_map(candidate => candidate.scores[subject]).max() else 0
    marks.push(if rng.chance(0.8) { Thousandths.of(highest + rng.below(3)) } else { none })
    if marks[subject] is some(mark) {
      options.add(" --top-mark {name}={model.decimal(Int(mark) * 1000)}")
    }
  }

  var offered = programmes_header + "", refusal: CommandResult? = none
  for at in 0..files.combinations.lines().size {
    top = exam.top_total(files.combinations, "C{at}", marks)
    near_top = (top else Int.max_value()) / 1000 + rng.below(3) - 1
    floor = near_top.clamp(0, 999_999_999) * 1000
    offered.add("P{at},C{at},{rng.below(2)},{model.decimal(floor)},\n")
    if refusal is none and top is some(most) and floor > most {
      refusal = out_of_reach(at + 2, "P{at}", model.decimal(floor), model.decimal(most))
    }
  }

  choices = "id,choices\n" + exam.candidates.map(candidate => "{candidate.id},P0\n").join("")
  admitted = exam.admit(files.combinations, offered, choices).by_candidate
  with_drawn(files, () => {
    write_file("programmes", offered)
    write_file("choices", choices)
    expect run_command(admit_command + options) == (refusal else CommandResult { stdout: admitted })
  })
}
