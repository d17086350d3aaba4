// Input files that stop in the middle of a line.
import server/scenarios { run_command, write_file }
import ../main { cut_short, three_scores, with_tool }

test "appeals or scores that were cut short are refused" with scenarios {
  with_tool(() => {
    write_file("rules", "A = math + physics; math\n")
    write_file("scores", three_scores)
    write_file("appeals", "id,subject,score\n002,physics,")
    expect run_command("standings scores rules --appeals appeals") == cut_short("appeals")
    write_file("scores", three_scores.trim_suffix("0\n"))
    expect run_command("cutoffs scores rules --places 1") == cut_short("scores")
  })
}

// Cuts a file at each of the sizes. Unless the cut leaves only whole lines and blanks, it has to be
// refused, and otherwise it has to give what those lines do.
fn check_cuts(command: Str, file: Str, text: [u8], sizes: [Int]) {
  for size in sizes {
    kept = text[..size]
    lines = kept[..(kept.find_last('\n') else -1) + 1]
    write_file(file, kept)
    ended = run_command(command)
    if kept[lines.size..].all(byte => byte is ' ' | '\t' | '\r') {
      write_file(file, lines)
      expect ended.exit_code == 0 and ended == run_command(command)
    } else {
      expect ended == cut_short(file)
    }
  }
}

test "wherever a file is cut, no part of a line is ranked" with scenarios {
  command = each("standings", "cutoffs --places 2")
  (file, text) = each(
    ("scores", "\u{feff}id,province,math\r\n001,Huế,9.25 \r\n\r\n \t002,Huế,\n003,Hà Nội,10\n \n"),
    ("appeals", "id,subject,score\n002,math,9.25\r\n\n 001,math,\n\t\r\n"),
  )
  with_tool(() => {
    write_file("rules", "A = math")
    if file == "scores" { write_file("appeals", "id,subject,score\n") }

    // A file that's empty, or has only a byte-order mark, is refused for its header.
    sizes = List.filled_by(text.size - 3, at => at + 4)
    check_cuts("{command} scores rules --appeals appeals", file, text, sizes)
  })
}

test "no part of a line is ranked when scores that were cut short are read in pieces"
    with scenarios {
  scores = List.filled_by(70, at => "{at.zero_pad(2000)},Hue,9.25\r\n").join("")
  text = "id,province,math\n{scores} \n"
  with_tool(() => {
    write_file("rules", "A = math")
    sizes = List.filled_by(16, lost => text.size - lost)
    check_cuts("cutoffs scores rules --places 70", "scores", text, sizes)
  })
}
