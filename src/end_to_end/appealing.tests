// --appeals, in one round or in several.
import server/scenarios { read_file, run_command, write_file }
import ../main { cut_short, refused, unordered_scores, with_drawn, with_tool, write_rounds }
import ../samples

test "appeals move the standings and the cutoffs" with scenarios {
  with_tool(() => {
    expect run_command("standings scores rules --appeals appeals").stdout.lines()[1..] == [
      "001,Hanoi,17.00,3,2,19.50,1,1",
      "002,Hue,17.25,2,1,,,",
      "003,Hue,17.00,4,2,17.75,2,1",
      "004,Hanoi,19.25,1,1,,,",
      "005,Hue,,,,17.00,3,2",
    ]
    expect run_command("cutoffs scores rules --appeals appeals --places 3").stdout.lines()[1..]
      == ["A,3,4,3,17.00,math=9.00", "D,3,3,3,17.00,english=8.00"]
  })
}

test "rounds of appeals give what their lines would in one file" (seed: Int, size: u8, rounds: u8)
    with scenarios {
  files = samples.files(seed, size)
  command = each("standings scores rules", "cutoffs scores rules --places 3")
  with_drawn(files, () => {
    ended = run_command(command + write_rounds(files.appeals, 2 + rounds % 4))
    expect ended.exit_code == 0 and ended == run_command("{command} --appeals appeals")
  })
}

test "the last round to appeal a score stands" with scenarios {
  with_tool(() => {
    write_file("rules", "A = math")
    write_file("low", "id,subject,score\n001,math,20\n")
    write_file("high", "id,subject,score\n001,math,30\n")
    cutoff = "cutoffs scores rules --places 1"
    expect run_command("{cutoff} --appeals low --appeals high").stdout.ends_with(",30.00,\n")
    expect run_command("{cutoff} --appeals high --appeals low").stdout.ends_with(",20.00,\n")
  })
}

test "the first bad appeal is reported, and a blank line counts in its number" with scenarios {
  with_tool(() => {
    write_file("scores", unordered_scores)
    write_file("rules", "M = math\n")
    write_file("appeals", "id,subject,score\n7,math,8\n\n07,math,8\n4,math,8,5\n")
    expect run_command("standings scores rules --appeals appeals")
      == refused(1, "appeals:4: the scores have no candidate 07")
  })
}

test "a refusal names its own round of appeals, and no round can be the --out" with scenarios {
  rounds = each("--appeals round --appeals appeals", "--appeals appeals --appeals round")
  command = "standings scores rules {rounds}"
  with_tool(() => {
    expect run_command(command) == refused(2, "round: no such file or folder")
    write_file("round", "001,math,1\n")
    expect run_command(command) == refused(1, "round:1: expected the header id,subject,score")
    write_file("round", "id,subject,score\n001,math,1")
    expect run_command(command) == cut_short("round")
    write_file("round", "id,subject,score\n")
    expect run_command("{command} -o round") == refused(2, "--out would replace the input round")
    expect read_file("round") == "id,subject,score\n"
  })
}
