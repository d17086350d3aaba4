// How a run that's refused or fails ends, and what it leaves of the files.
import file_details
import server/scenarios {
  CommandResult, check_all_or_nothing, main_host, read_file, run_command, write_file,
}
import ../main { admit_command, example_scores, refused, unordered_scores, with_tool }
import ../plain { Exam }

test "a run that's refused says why, and leaves the files as they were" with scenarios {
  with_tool(() => {
    write_file("results", "earlier")
    write_file("twice", "id,province,math\n1,Hue,1\n1,Hue,2\n")
    write_file("typo", "A = math\nB = maths\n")
    expect run_command("standings twice rules -o results")
      == refused(1, "twice: candidate 1 is listed twice")
    expect run_command("standings scores typo -o results")
      == refused(1, "typo:2: the scores have no subject maths")
    expect run_command("standings scores rules --appeals typo -o results")
      == refused(1, "typo:1: expected the header id,subject,score")
    expect run_command("standings scores rules --appeals appeals -o appeals")
      == refused(2, "--out would replace the input appeals")
    expect run_command("standings lost rules -o results")
      == refused(2, "lost: no such file or folder")
    expect run_command("standings scores rules -o ./scores")
      == refused(2, "--out would replace the input scores")
    expect run_command("standings scores rules -o results --threads 0").exit_code == 2
    expect run_command("standings scores rules -o nowhere/results").exit_code == 3
    expect read_file("results") == "earlier" and read_file("scores") == example_scores.utf8()
  })
}

test "a wrong option's message has the name that's wrong" with scenarios {
  (options, message) = each(
    (
      "--merge-province 'Ha Tay=hanoi'",
      "after --merge-province, one province is spelled \"Hanoi\" for candidate 7, "
        + "and \"hanoi\" for candidate 12",
    ),
    ("--top-mark latin=10", "--top-mark names latin, but the scores have no such subject"),
    ("--appeals appeals --out appeals", "--out would replace the input appeals"),
  )
  with_tool(() => {
    write_file("scores", unordered_scores)
    write_file("rules", "M = math\n")
    write_file("appeals", "id,subject,score\n12,math,8.125\n4,math,\n")
    expect run_command("standings scores rules {options}") == refused(2, message)
  })
}

test "an option that takes one value is refused if it's given twice" with scenarios {
  with_tool(() => {
    expect run_command("standings scores rules --threads 1 --threads 2")
      == refused(2, "--threads was given twice (see --help)")
    expect run_command("cutoffs scores rules --places 1 --province Hue --province Hanoi")
      == refused(2, "--province was given twice (see --help)")
    expect run_command("-o first standings scores rules --out second")
      == refused(2, "--out was given twice (see --help)")
    expect read_file("first") is none and read_file("second") is none
  })
}

test "scores that may not be read aren't blamed on the results" with scenarios {
  with_tool(() => {
    write_file("results", "earlier")
    main_host().edit_disk(disk => disk.denied.push("scores"))
    expect run_command("standings scores rules -o results")
      == refused(2, "scores: access is denied")
  })
}

type Trouble = no_folder | is_folder | below_a_file | denied | loop_of_links

// Returns a path that can be neither read nor written.
fn path_with(trouble: Trouble) -> Text {
  match trouble {
    :no_folder => return "nowhere/bad"
    :below_a_file => return "rules/bad"
    :is_folder => write_file("bad/inside", "")
    :denied => main_host().edit_disk(disk => disk.denied.push("bad"))
    :loop_of_links => file_details.make_symlink("bad", "bad")
  }

  "bad"
}

test "any input that can't be read ends the run with 2, and is named" with scenarios {
  (trouble, position) = (each(Trouble.all), each(0..3))
  (command, out) = (each("standings", "cutoffs --places 2"), each("", " -o results"))
  with_tool(() => {
    write_file("results", "earlier")
    var files: List<Text> = ["scores", "rules", "appeals"]
    files[position] = path_with(trouble)
    ended = run_command("{command} {files[0]} {files[1]} --appeals {files[2]}{out}")
    expect ended.exit_code == 2 and ended.stderr.starts_with("ranks: {files[position]}: ")
    expect ended.stdout == "" and read_file("results") == "earlier"
  })
}

test "any --out that can't be written ends the run with 3, and is named" with scenarios {
  trouble = each(Trouble.all)
  command =
    each("standings scores rules", "cutoffs scores rules --places 2", admit_command, "generate")
  with_tool(() => {
    out = path_with(trouble)
    ended = run_command("{command} -o {out}")
    expect ended.exit_code == 3
    expect ended.stderr.starts_with("ranks: couldn't write the results: {out}")
  })
}

test "--out can't replace scores that are large enough to be read in pieces" with scenarios {
  scores = "id,province,math\n" + List.filled_by(150, at => "{at.zero_pad(2000)},Hue,1\n").join("")
  with_tool(() => {
    write_file("scores", scores)
    write_file("rules", "A = math")
    expect run_command("standings scores rules --out scores")
      == refused(2, "--out would replace the input scores")
    expect read_file("scores") == scores
  })
}

test "after a kill, a power cut or a failing disk, the results are all old or all new"
    with scenarios {
  command = each(
    "standings scores rules",
    "cutoffs --places 2 scores rules",
    admit_command,
    "{admit_command} --by-programme",
  )
  with_tool(() => {
    write_file("results", "earlier")
    check_all_or_nothing("{command} --out results")
  })
}

test "large results are all old or all new too, though they're saved in pieces" with scenarios {
  // The scores are read in pieces, and the standings are longer than one aligned write.
  scores = List.filled_by(150, at => "{at.zero_pad(2000)},Hue,{at % 10}\n").join("")
  with_tool(() => {
    write_file("scores", "id,province,math\n{scores}")
    write_file("rules", "A = math")
    write_file("results", "earlier")
    check_all_or_nothing("standings scores rules --out results")
    expect run_command("standings scores rules --out results") == CommandResult {}
    expect read_file("results") == Exam.parse("id,province,math\n{scores}").standings("A = math")
  })
}
