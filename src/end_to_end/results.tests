// Standings, cutoffs and made-up scores, from input that has nothing wrong with it.
import server/scenarios { CommandResult, read_file, run_command, write_file }
import ../cutoffs_table
import ../main { refused, with_drawn, with_tool }
import ../samples

const example_standings = """
  id,province,A_total,A_national,A_provincial,D_total,D_national,D_provincial
  001,Hanoi,17.00,2,2,19.50,1,1
  002,Hue,17.00,3,1,,,
  003,Hue,17.00,3,1,17.75,2,1
  004,Hanoi,19.25,1,1,10.00,4,2
  005,Hue,,,,17.00,3,2

  """

test "standings are printed or saved" with scenarios {
  with_tool(() => {
    expect run_command("standings scores rules") == CommandResult { stdout: example_standings }
    expect run_command("standings scores rules --threads 3 --out results") == CommandResult {}
    expect read_file("results") == example_standings
  })
}

test "totals are exact, so 0.1 + 0.2 ties with 0.3 and a total may have six decimals"
    with scenarios {
  with_tool(() => {
    write_file(
      "scores",
      "id,province,math,art,music\r\n001,Hue,0.1,0.2,5\r\n\r\n 002 ,\tHue, 0.3 ,0,5\r\n"
        + "003,Vinh,0,0,0\r\n004,Vinh,9,9,\r\n005,Hue,0.301,,1\r\n",
    )
    write_file("rules", "# Music only breaks ties.\r\nA = math + art; music\r\n\r\nB = 0.125*math")
    expect run_command("standings scores rules --threads 1") == CommandResult {
      stdout: """
        id,province,A_total,A_national,A_provincial,B_total,B_national,B_provincial
        001,Hue,0.30,1,1,0.0125,4,3
        002,Hue,0.30,1,1,0.0375,3,2
        003,Vinh,0.00,3,1,0.00,5,2
        004,Vinh,,,,1.125,1,1
        005,Hue,,,,0.037625,2,1

        """,
    }
  })
}

test "cutoffs are written for each number of places" with scenarios {
  with_tool(() => {
    expect run_command("cutoffs scores rules --places 2 --places 3").stdout.lines() == [
      "combination,places,candidates,admitted,total,tie_breakers",
      "A,2,4,2,17.00,math=9.00",
      "A,3,4,4,17.00,math=8.00",
      "D,2,4,2,17.75,english=6.50",
      "D,3,4,3,17.00,english=8.00",
    ]
    expect run_command("cutoffs scores rules --places 1 --province Hue").stdout.lines()[1..]
      == ["A,1,2,2,17.00,math=8.00", "D,1,2,1,17.75,english=6.50"]
    expect run_command("cutoffs scores rules --places 1 --province Hu")
      == refused(2, "no candidate is from the province Hu")
    expect run_command("cutoffs scores rules").exit_code == 2
    expect run_command("cutoffs scores rules --places -1").exit_code == 2
  })
}

test "cutoffs come in the order asked for, even with no places or no candidates" with scenarios {
  with_tool(() => {
    write_file(
      "scores",
      "id,province,math,art,music,latin\n001,Hue,9,9,1,\n002,Hue,6,4,7,\n003,Vinh,6,4,7,\n"
        + "004,Vinh,6,4,6.5,\n005,Hue,4,6,10,\n",
    )
    write_file("rules", "A = math + art; math, music\nB = math + art\nL = latin\n")
    expect run_command("cutoffs scores rules --places 9 --places 0 --places 2") == CommandResult {
      stdout: """
        combination,places,candidates,admitted,total,tie_breakers
        A,9,5,5,10.00,math=4.00;music=10.00
        A,0,5,0,,
        A,2,5,3,10.00,math=6.00;music=7.00
        B,9,5,5,10.00,
        B,0,5,0,,
        B,2,5,5,10.00,
        L,9,0,0,,
        L,0,0,0,,
        L,2,0,0,,

        """,
    }
  })
}

test "the standings and the cutoffs are the plain version's" (seed: Int, size: u8) with scenarios {
  files = samples.files(seed, size)
  exam = files.appealed_exam()
  with_drawn(files, () => {
    expect run_command("standings scores rules --appeals appeals")
      == CommandResult { stdout: exam.standings(files.combinations) }
    expect run_command("cutoffs scores rules --appeals appeals --places 40 --places 3")
      == CommandResult {
        stdout: cutoffs_table.header + exam.cutoffs(files.combinations, none, [40, 3]),
      }
  })
}

test "generate makes up the same scores for the same seed" with scenarios {
  with_tool(() => {
    printed = run_command("generate --candidates 3").stdout
    expect printed.lines().size == 4 and printed.starts_with("id,province,math,literature,")
    expect run_command("generate --candidates 3 --out made.csv") == CommandResult {}
    expect read_file("made.csv") == printed
    expect run_command("generate --candidates 3 --seed 2").stdout != printed
  })
}
