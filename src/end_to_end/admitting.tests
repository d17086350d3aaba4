// `admit`, in both of its tables.
import random
import server/scenarios { CommandResult, read_file, run_command, write_file }
import ../main {
  admit_command, cut_short, programmes_header, refused, with_drawn, with_tool, write_drawn_choices,
}
import ../samples

const four_programmes =
  programmes_header + "Medicine,A,1,,\nEngineering,A,2,,\nLaw,D,1,,\nTeaching,D,3,21,Hue\n"

fn with_six_applicants(scene: fn()) {
  with_tool(() => {
    write_file(
      "scores",
      """
        id,province,math,physics,english
        001,Hanoi,9,8,7
        002,Hue,8,9,
        003,Hue,8,9,6.5
        004,Hanoi,10,9.25,5
        005,Hue,7,,9
        006,Hanoi,6,6,8

        """,
    )
    write_file("rules", "A = math + physics; math\nD = math + 2*english; english\n")
    write_file("programmes", four_programmes)
    write_file(
      "choices",
      """
        id,choices
        004,Medicine;Law
        001,Medicine;Engineering
        002,Law;Engineering
        003,Engineering;Teaching
        005,Medicine;Law;Teaching
        006,Law;Teaching

        """,
    )
    scene()
  })
}

test "each candidate is admitted to one programme at most" with scenarios {
  admitted = """
    id,province,programme,choice,total
    001,Hanoi,Engineering,2,17.00
    002,Hue,Engineering,2,17.00
    003,Hue,Engineering,1,17.00
    004,Hanoi,Medicine,1,19.25
    005,Hue,Law,2,25.00
    006,Hanoi,,,

    """
  with_six_applicants(() => {
    expect run_command(admit_command) == CommandResult { stdout: admitted }
    expect run_command("{admit_command} --threads 3 --out results") == CommandResult {}
    expect read_file("results") == admitted
  })
}

test "an appeal that breaks a tie moves a candidate to a programme whose floor they just reach"
    with scenarios {
  with_six_applicants(() => {
    write_file("appeals", "id,subject,score\n003,physics,8.75\n")
    expect run_command("{admit_command} --appeals appeals").stdout.lines()[1..] == [
      "001,Hanoi,Engineering,2,17.00",
      "002,Hue,Engineering,2,17.00",
      "003,Hue,Teaching,2,21.00",
      "004,Hanoi,Medicine,1,19.25",
      "005,Hue,Law,2,25.00",
      "006,Hanoi,,,",
    ]
  })
}

test "a candidate may have no choices, or no line" with scenarios {
  with_six_applicants(() => {
    write_file("choices", "id,choices\n001,Medicine;Law\n004, Law ; Medicine\n\n006,\n")
    expect run_command(admit_command).stdout.lines()[1..] == [
      "001,Hanoi,Medicine,1,17.00",
      "002,Hue,,,",
      "003,Hue,,,",
      "004,Hanoi,Law,1,20.00",
      "005,Hue,,,",
      "006,Hanoi,,,",
    ]
  })
}

test "--by-programme gives each programme's numbers and its lowest marks" with scenarios {
  with_six_applicants(() => {
    expect run_command("{admit_command} --by-programme") == CommandResult {
      stdout: """
        programme,places,applicants,admitted,total,tie_breakers
        Medicine,1,2,1,19.25,math=10.00
        Engineering,2,3,3,17.00,math=8.00
        Law,1,3,1,25.00,english=9.00
        Teaching,3,2,0,,

        """,
    }
  })
}

test "a programme may have no places, no applicants, or places left over" with scenarios {
  with_six_applicants(() => {
    write_file(
      "programmes",
      programmes_header + """
        Closed,D,0,,
        Law,D,1,,
        Engineering,A,1,,
        Pharmacy,A,5,17.001,
        Nursing,A,5,,

        """,
    )
    write_file(
      "choices",
      """
        id,choices
        002,Engineering;Pharmacy;Nursing
        003,Engineering;Nursing
        001,Law;Engineering
        005,Closed;Law
        006,Nursing

        """,
    )
    expect run_command("{admit_command} --by-programme").stdout.lines()[1..] == [
      "Closed,0,1,0,,",
      "Law,1,2,1,25.00,english=9.00",
      "Engineering,1,3,1,17.00,math=9.00",
      "Pharmacy,5,0,0,,",
      "Nursing,5,3,3,12.00,math=6.00",
    ]
  })
}

test "the last tie-breaker decides an admission, even among the largest scores" with scenarios {
  with_tool(() => {
    write_file(
      "scores",
      """
        id,province,a,b,c,d
        z,Hue,999999.999,999999.999,999999.999,999999.998
        x,Hue,999999.999,999999.999,999999.999,999999.999
        y,Vinh,999999.999,999999.999,999999.999,999999.998
        w,Vinh,999999.999,999999.999,999999.998,999999.999
        v,Vinh,0.001,0.001,0.001,0.001

        """,
    )
    write_file("rules", "A = a + 999*b; a, b, c, d\n")
    write_file(
      "programmes",
      programmes_header + "Law,A,001,,\nArt,A,1,,\nOpen,A,99999999999999999999,,\n",
    )
    write_file("choices", "id,choices\n" + "vwxyz".chars.map(id => "{id},Law;Art;Open\n").join(""))
    expect run_command("{admit_command} --by-programme") == CommandResult {
      stdout: """
        programme,places,applicants,admitted,total,tie_breakers
        Law,1,5,1,999999999.00,a=999999.999;b=999999.999;c=999999.999;d=999999.999
        Art,1,5,2,999999999.00,a=999999.999;b=999999.999;c=999999.999;d=999999.998
        Open,99999999999999999999,5,2,1.00,a=0.001;b=0.001;c=0.001;d=0.001

        """,
    }
  })
}

test "an admission that's refused says why, and leaves the files as they were" with scenarios {
  command = "{admit_command} -o results"
  with_six_applicants(() => {
    write_file("results", "earlier")
    expect run_command("{command} --top-mark 9.5")
      == refused(1, "scores: candidate 004 has 10.00 in math, above its top mark of 9.50")
    write_file("choices", "id,choices\n001,Law\n004,Medicine;Medecine\n")
    expect run_command(command) == refused(1, "choices:3: there's no programme Medecine")
    write_file("choices", "id,choices\n004,Medicine;Law\n001,Medicine")
    expect run_command(command) == cut_short("choices")
    write_file("programmes", four_programmes.replace("Hue", "hue"))
    expect run_command(command) == refused(1, "programmes:5: no candidate is from the province hue")
    write_file("programmes", four_programmes.trim_suffix("Hue\n"))
    expect run_command(command) == cut_short("programmes")
    expect read_file("results") == "earlier"
  })
}

test "the programmes and the choices have to be there, and can't be the --out" with scenarios {
  file = each("programmes", "choices")
  with_tool(() => {
    was = read_file(file)
    expect run_command("{admit_command} -o ./{file}")
      == refused(2, "--out would replace the input {file}")
    expect read_file(file) == was
    expect run_command(admit_command.replace(file, "lost"))
      == refused(2, "lost: no such file or folder")
    expect run_command(admit_command.replace(" {file}", "")).exit_code == 2
  })
}

test "the admissions are the plain version's" (seed: Int, size: u8) with scenarios {
  command = "{admit_command} --appeals appeals"
  files = samples.files(seed, size)
  var rng = random.new(seed)
  with_drawn(files, () => {
    expected = write_drawn_choices(edit rng, files.appealed_exam(), files.combinations)
    expect run_command(command) == CommandResult { stdout: expected.by_candidate }
    expect run_command("{command} --by-programme")
      == CommandResult { stdout: expected.by_programme }
  })
}

test "the order of the lines never changes who gets what" (seed: Int, size: u8) with scenarios {
  command = "{admit_command} --appeals appeals"
  files = samples.files(seed, size)
  var rng = random.new(seed)
  with_drawn(files, () => {
    expected = write_drawn_choices(edit rng, files.appealed_exam(), files.combinations)
    for file in ["scores", "programmes", "choices"] {
      text = read_file(file) else panic("it was just written")
      var lines = text.lines()
      rng.shuffle(edit lines[1..])
      write_file(file, lines.map(line => "{line}\n").join(""))
    }

    expect run_command(command).stdout.lines().sorted() == expected.by_candidate.lines().sorted()
    expect run_command("{command} --by-programme").stdout.lines().sorted()
      == expected.by_programme.lines().sorted()
  })
}
