// --merge-province, with each command.
import random { Rng }
import server/scenarios { CommandResult, read_file, run_command, write_file }
import ../cutoffs_table
import ../main {
  admit_command, programmes_header, refused, unordered_scores, with_drawn, with_tool,
  write_drawn_choices,
}
import ../plain { Exam }
import ../samples

const old_borders = """
  id,province,math,physics,english
  001,Hanoi,9,8,7
  002,Hue,8,9,
  003,Ha Tay,9.5,9,6.5
  004,Hanoi,7,7,9
  005,Da Nang,6,,8
  006,Ha Tay,9,8,5
  007,Quang Nam,8,7.5,8

  """

const into_hanoi = "--merge-province 'Ha Tay=Hanoi'"

fn with_old_borders(scene: fn()) {
  with_tool(() => {
    write_file("scores", old_borders)
    write_file("rules", "A = math + physics; math\nD = math + 2*english; english\n")
    write_file("programmes", programmes_header + "Law,D,1,,\nTeaching,A,1,,Hanoi\n")
    write_file("choices", "id,choices\n001,Teaching;Law\n002,Teaching\n003,Teaching\n005,Law\n")
    scene()
    expect read_file("scores") == old_borders
  })
}

test "a merged province is ranked and printed as the one that it went into" with scenarios {
  with_old_borders(() => {
    expect run_command("standings scores rules {into_hanoi}") == CommandResult {
      stdout: """
        id,province,A_total,A_national,A_provincial,D_total,D_national,D_provincial
        001,Hanoi,17.00,2,2,23.00,3,2
        002,Hue,17.00,4,1,,,
        003,Hanoi,18.50,1,1,22.50,4,3
        004,Hanoi,14.00,6,4,25.00,1,1
        005,Da Nang,,,,22.00,5,1
        006,Hanoi,17.00,2,2,19.00,6,4
        007,Quang Nam,15.50,5,1,24.00,2,1

        """,
    }
  })
}

test "several provinces may go into a new one, along with appeals" with scenarios {
  options = "--merge-province 'Da Nang = Miền Trung' --merge-province 'Quang Nam=Miền Trung' "
    + "--merge-province 'Hue=Miền Trung'"
  with_old_borders(() => {
    write_file("appeals", "id,subject,score\n005,physics,10\n")
    expect run_command("standings scores rules --appeals appeals {options}") == CommandResult {
      stdout: """
        id,province,A_total,A_national,A_provincial,D_total,D_national,D_provincial
        001,Hanoi,17.00,2,1,23.00,3,2
        002,Miền Trung,17.00,4,1,,,
        003,Ha Tay,18.50,1,1,22.50,4,1
        004,Hanoi,14.00,7,2,25.00,1,1
        005,Miền Trung,16.00,5,2,22.00,5,2
        006,Ha Tay,17.00,2,2,19.00,6,2
        007,Miền Trung,15.50,6,3,24.00,2,1

        """,
    }
  })
}

test "a respelled province has its cutoff after appeals, though the ids are in no order"
    with scenarios {
  merging = "--merge-province Hanoi=HANOI --merge-province 'Ha Tay=HANOI'"
  with_tool(() => {
    write_file("scores", unordered_scores)
    write_file("rules", "M = math\n")
    write_file("appeals", "id,subject,score\n12,math,8.125\n4,math,\n")
    expect run_command(
      "cutoffs scores rules --places 1 --province HANOI --appeals appeals {merging}"
    )
      == CommandResult {
        stdout: "combination,places,candidates,admitted,total,tie_breakers\nM,1,3,1,8.125,\n",
      }
  })
}

test "--province takes the names as they stand after merging" with scenarios {
  with_old_borders(() => {
    expect run_command("cutoffs scores rules --places 1 --places 3 --province Hanoi {into_hanoi}")
      == CommandResult {
        stdout: """
          combination,places,candidates,admitted,total,tie_breakers
          A,1,4,1,18.50,math=9.50
          A,3,4,3,17.00,math=9.00
          D,1,4,1,25.00,english=9.00
          D,3,4,3,22.50,english=6.50

          """,
      }

    expect run_command("cutoffs scores rules --places 1 --province 'Ha Tay' {into_hanoi}")
      == refused(2, "no candidate is from the province Ha Tay")
  })
}

test "a programme's province is named as it stands after merging" with scenarios {
  with_old_borders(() => {
    expect run_command("{admit_command} {into_hanoi}") == CommandResult {
      stdout: """
        id,province,programme,choice,total
        001,Hanoi,Law,2,23.00
        002,Hue,,,
        003,Hanoi,Teaching,1,18.50
        004,Hanoi,,,
        005,Da Nang,,,
        006,Hanoi,,,
        007,Quang Nam,,,

        """,
    }

    write_file("programmes", programmes_header + "Law,D,1,,\nTeaching,A,1,,Ha Tay\n")
    expect run_command("{admit_command} {into_hanoi}")
      == refused(1, "programmes:3: no candidate is from the province Ha Tay")
  })
}

test "a wrong --merge-province ends the run with 2, and writes no results" with scenarios {
  command = each("standings scores rules", "cutoffs scores rules --places 1", admit_command)
  (option, message) = each(
    ("Hue", "--merge-province Hue: expected OLD=NEW"),
    ("Hue=", "--merge-province Hue=: the new name is missing"),
    ("Vinh=Hanoi", "--merge-province names Vinh, but no candidate is from there"),
    ("Quang Nam=Da Nang", "--merge-province was given twice for Quang Nam"),
    ("Da Nang=Hue", "--merge-province has Da Nang as both an old name and a new one"),
    (
      "Ha Tay=hanoi",
      "after --merge-province, one province is spelled \"Hanoi\" for candidate 001, "
        + "and \"hanoi\" for candidate 003",
    ),
  )
  options = "--merge-province 'Quang Nam=Da Nang' --merge-province '{option}'"
  with_old_borders(() => {
    write_file("results", "earlier")
    expect run_command("{command} {options}{each("", " -o results")}") == refused(2, message)
    expect read_file("results") == "earlier"
  })
}

test "a merge doesn't mend scores that have one province in two spellings" with scenarios {
  with_tool(() => {
    write_file("scores", "id,province,math\n001,Hue,9\n002,hue,3\n")
    expect run_command("standings scores rules --merge-province hue=Hue") == refused(
      1,
      "scores: one province is spelled \"Hue\" for candidate 001, and \"hue\" for candidate 002",
    )
  })
}

// Draws some merges, makes them in the exam, and returns the options that state them.
fn merge_some(edit rng: Rng, edit exam: Exam) -> Text {
  drawn = samples.merges(edit rng, exam)
  exam.merge(drawn)
  drawn.map(merge => "--merge-province '{merge.0}={merge.1}'").join(" ")
}

test "after merges, every command's results are the plain version's" (seed: Int, size: u8)
    with scenarios {
  files = samples.files(seed, size)
  var exam = files.appealed_exam(), rng = random.new(seed)
  (rules, options) = (files.combinations, "--appeals appeals {merge_some(edit rng, edit exam)}")
  with_drawn(files, () => {
    expect run_command("standings scores rules {options}")
      == CommandResult { stdout: exam.standings(rules) }

    if rng.choice(exam.candidates) is some(someone) {
      expect run_command(
        "cutoffs scores rules --places 3 --province '{someone.province}' {options}"
      )
        == CommandResult {
          stdout: cutoffs_table.header + exam.cutoffs(rules, someone.province, [3]),
        }
    }

    expected = write_drawn_choices(edit rng, exam, rules)
    expect run_command("{admit_command} {options}")
      == CommandResult { stdout: expected.by_candidate }
    expect run_command("{admit_command} --by-programme {options}")
      == CommandResult { stdout: expected.by_programme }
  })
}

// Leaves out the province and the provincial ranks, which are every third column.
fn national_cells(table: Str) -> List<Text> {
  table.lines().flat_map(line => {
    cells = line.split(',').list()
    List.filled_by(cells.size, at => if at % 3 == 1 { "" } else { "{cells[at]}" })
  })
}

test "merges change no total, national rank or national cutoff" (seed: Int, size: u8)
    with scenarios {
  (ranks, cutoff) = ("standings scores rules", "cutoffs scores rules --places 3")
  files = samples.files(seed, size)
  var exam = Exam.parse(files.scores), rng = random.new(seed)
  merging = merge_some(edit rng, edit exam)
  with_drawn(files, () => {
    ended = run_command("{ranks} {merging}")
    expect ended.exit_code == 0
    expect national_cells(ended.stdout) == national_cells(run_command(ranks).stdout)
    expect run_command("{cutoff} {merging}") == run_command(cutoff)
  })
}
