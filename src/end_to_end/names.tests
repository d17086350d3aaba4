// Ids and names that would count someone twice, split a province or be unreadable.
import server/scenarios { CommandResult, run_command, write_file }
import ../main { admit_command, example_scores, programmes_header, refused, with_tool }

test "one province in two spellings is refused, even outside the --province" with scenarios {
  with_tool(() => {
    write_file("rules", "M = math\n")
    write_file("scores", "id,province,math\n001,Hu\u{1ebf},9\n002,Hue\u{302}\u{301},3\n")
    expect run_command("standings scores rules") == refused(
      1,
      "scores: one province is spelled \"Hu\u{1ebf}\" for candidate 001, "
        + "and \"Hue\u{302}\u{301}\" for candidate 002",
    )

    write_file(
      "scores",
      "id,province,math\n001,Hue,9\n002,Ha Noi,7\n003,Ha Noi,6\n004,ha\u{a0} noi,3\n",
    )
    expect run_command("cutoffs scores rules --places 1 --province Hue") == refused(
      1,
      "scores: one province is spelled \"Ha Noi\" for candidate 002, "
        + "and \"ha\u{a0} noi\" for candidate 004",
    )
  })
}

test "accents tell provinces apart, and --province matches exactly" with scenarios {
  with_tool(() => {
    write_file("rules", "M = math")
    write_file("scores", "id,province,math\n001,Hue,9\n002,Huế,3\n003,Huế,5\n")
    expect run_command("standings scores rules") == CommandResult {
      stdout: "id,province,M_total,M_national,M_provincial\n"
        + "001,Hue,9.00,1,1\n002,Huế,3.00,3,2\n003,Huế,5.00,2,1\n",
    }

    expect run_command("cutoffs scores rules --places 1 --province hue")
      == refused(2, "no candidate is from the province hue")
  })
}

test "a second header isn't ranked, though its subjects look like scores" with scenarios {
  with_tool(() => {
    write_file("rules", "A = 101 + 102\n")
    write_file("scores", "id,province,101,102\n1,Hue,9,8\nid,province,102,101\n2,Hanoi,7,8\n")
    expect run_command("cutoffs scores rules --places 1")
      == refused(1, "scores:3: the header is repeated")
  })
}

test "a candidate isn't counted twice for a space that can't be seen" with scenarios {
  id = each("\u{feff}004", "004\u{a0}")
  with_tool(() => {
    write_file("scores", concat([example_scores, "{id},Hanoi,10,9.25,0\n"]))
    expect run_command("cutoffs scores rules --places 2")
      == refused(1, "scores:7: the id has white space in it that isn't an ordinary space")
  })
}

test "ids are otherwise compared exactly, and a file may start with a byte-order mark"
    with scenarios {
  with_tool(() => {
    write_file(
      "scores",
      "\u{feff}id,province,math,physics\n004,Ha\u{a0}Noi,7.01,8.13\n4,Hue,9.99,0.37\n"
        + "id,Hue,,6.42\nB 17,province,5.55,7.14\n003,Hue,8.08,9.5\n",
    )
    write_file("rules", "A = math + physics; math\n")
    write_file(
      "math",
      "id,subject,score\nB 17,math,8.01\n003,math,\n004,math,7.02\nid,math,8.73\n4,math,1.11\n",
    )
    write_file("later", "id,subject,score\n4,physics,6.42\n4,math,8.73\n")
    expect run_command("standings scores rules --appeals math --appeals later") == CommandResult {
      stdout: "id,province,A_total,A_national,A_provincial\n004,Ha\u{a0}Noi,15.15,4,1\n"
        + "4,Hue,15.15,1,1\nid,Hue,15.15,1,1\nB 17,province,15.15,3,1\n003,Hue,,,\n",
    }
  })
}

test "a name that can't be read is refused" with scenarios {
  with_tool(() => {
    ended = run_command("standings scores rules --merge-province Hue=X\u{85}Y")
    expect ended.exit_code == 2
      and ended.stdout == ""
      and ended.stderr.contains("control character")
    write_file("scores", example_scores.replace("003,Hue", "003,\u{a0}"))
    expect run_command("standings scores rules") == refused(1, "scores:4: the province is missing")
  })
}

const unreadable_names: List<Text> = ["x\u{80}", "\u{9f}x", "\u{a0}", "\u{200b} \u{3000}"]

fn fault_of(name: Str) -> Str {
  if name.has('x') { "has a quote, a comma or a control character in it" } else { "is missing" }
}

test "every kind of name in a file has to be readable" with scenarios {
  name = each(unreadable_names)
  (file, text, line, what) = each(
    ("scores", "id,province,math\n{name},Hue,1\n", 2, "id"),
    ("scores", "id,province,math\n1,{name},1\n", 2, "province"),
    ("scores", "id,province,math,{name}\n", 1, "subject"),
    ("rules", "{name} = math\n", 1, "combination's name"),
    ("programmes", "{programmes_header}{name},A,1,,\n", 2, "programme's name"),
    ("programmes", "{programmes_header}Law,A,1,,{name}\n", 2, "province"),
  )
  with_tool(() => {
    write_file(file, text)
    expect run_command(admit_command) == refused(1, "{file}:{line}: the {what} {fault_of(name)}")
  })
}

test "both names in a merge have to be readable" with scenarios {
  name = each(unreadable_names)
  (option, which) = each(("{name}=Hue", "old"), ("Hue={name}", "new"))
  with_tool(() => {
    ended = run_command("standings scores rules --merge-province '{option}'")
    expect ended.exit_code == 2 and ended.stdout == ""
    expect ended.stderr.ends_with(": the {which} name {fault_of(name)}\n")
  })
}
