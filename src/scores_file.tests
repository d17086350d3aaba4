import system { FakeDisk }
import ./plain { Candidate }
import ./samples
import ./sheet { candidates_of }

with Fs, Disk, FileInfo, FileControl = FakeDisk.new()

fn candidates_in_pieces(text: Str, piece_bytes: Size) -> List<Candidate>? {
  io.save("scores", text)
  candidates_of(try read_in_pieces("scores", piece_bytes))
}

test "every line is read once, wherever the pieces are cut" {
  text =
    "\u{feff}id,province,math\r\na,n,1\n\nb,s,\n{"c".repeat(1500)},n,2.5\nd,n,3\n{each("", " ")}"
  expect candidates_in_pieces(text, each(1, 2, 3, 5, 6, 7, 8, 12, 13, 700, 1512))
    == candidates_of(parse(text))
}

test "a file in pieces is the same as when it's read whole" (seed: Int, size: u8, cut: u16) {
  text = samples.files(seed, size).scores
  expect candidates_in_pieces(text, max(cut % text.size, 8)) == candidates_of(parse(text))
}

test "a file with a mistake is left to be read whole" {
  text = each("id,province\na,n\n", "id,province,math\na,n,x\n", "id,province,math\na,n,1\na,n,2\n")
  expect candidates_in_pieces(text, 4) is none
  expect read_in_pieces("lost", 4) is none
}

test "a byte-order mark is only skipped at the start of the file, and not of a piece" {
  text = "\u{feff}id,province,math\na,n,1\n\u{feff}b,n,2\n"
  expect candidates_in_pieces(text, each(1..text.size)) is none
}

test "a file that was cut short is left to be read whole, wherever its pieces end" {
  text = each("id,province,mathematics", "id,province,math\na,n,1\nb,n,2{each("", " ", "\r")}")
  expect candidates_in_pieces(text, each(1..text.size)) is none
}

test "a file that was emptied just before it was opened has changed" {
  io.save("scores", "")
  file = io.open("scores")
  expect (candidates_of(read_pieces(file, 4)) catch _ { none }) is none
}
