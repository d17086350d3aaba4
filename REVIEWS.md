# Reviews

## 2027-01-07, second review, at 83a1799

One bug, in speed. No wrong rank, cutoff or admission, and no panic. The code is as it was for the
review below, so that review's two bugs and six gaps still stand.

### Bug

**With fine scores, a rerun after whole papers are re-marked takes up to a minute and a half.** It's
worst when the appeals aren't in the order of the scores. This makes a million candidates marked in
hundredths, and a shuffled file of new marks for each paper:

    import random
    r = random.Random(1)
    subjects = "math literature english physics chemistry biology history geography civics".split()
    mark = lambda: f"{r.randrange(1001) / 100:.2f}"
    ids = list(range(1, 1_000_001))
    with open("scores.csv", "w") as f:
        print("id,province", *subjects, sep=",", file=f)
        for i in ids: print(f"{i:08},P{i % 63}", *(mark() for _ in subjects), sep=",", file=f)
    r.shuffle(ids)
    for paper in subjects:
        with open(f"{paper}.csv", "w") as f:
            print("id,subject,score", file=f)
            for i in ids: print(f"{i:08},{paper},{mark()}", file=f)

    ranks standings scores.csv examples/forty.txt --out out.csv --appeals math.csv

SPEC.md says that it "must rerun in seconds after appeals", and a wrong answer key changes a whole
paper's marks. The results were right, but on four cores the runs took:

| Appeals | Time |
|-|-|
| None | 2 s |
| The first 100,000 of math.csv | 5 s |
| math.csv | 17 s and 30 s, in two runs |
| The first three papers | 57 s and 71 s |
| All nine papers | 95 s |
| None, with all nine corrected in scores.csv, which gives the same bytes | 2 s |
| The first three papers, sorted by id | 11 s |
| The first three papers, on the coarse scores that `generate` makes | 3 s |

`cutoffs` goes from 0.5 s to 17 s with math.csv. Shuffled scores with one paper's appeals in the order
of the ids took 32 s. Ten thousand appeals add under a second.

### For the owner to decide

Each was tried on the files in examples/, and exits with 0 and no warning.

1. **An appeal whose score is left blank makes the candidate absent,** as README.md says. So a line for
   an appeal that's refused or undecided can cost a place: with `004,math,`, 004 loses Medicine.
2. **A floor that nobody could reach is accepted, even with `--top-mark`.** With 185 typed for 18.5 and
   `--top-mark 10`, Medicine admits nobody.
3. **A candidate who is listed twice counts twice** if one id has lost its leading zeros, as in a
   spreadsheet, or follows a byte order mark, as where files are joined. With 004 repeated as `4`,
   001 misses the cutoff for two places in A.
4. **`--merge-province 'Hue=>Hanoi'` makes a province called `>Hanoi`,** and Hue is ranked by itself.
5. **Joining two files of combinations can drop one.** If the first ends in a comment with no line
   break, the second's first line becomes part of that comment.

### What was tried

- 4,281 drawn files of up to 45,000 candidates, most of them damaged by a few bytes, often at the start,
  the end or a boundary between pieces. They were read as files and through pipes, on 1 to 4 threads,
  against a strict reader and a reference written for this review. All 2,103 bad ones were refused
  with 1. The rest matched in standings, cutoffs and both tables of `admit`, with appeals, merges, up
  to 40 tie-breakers, the largest scores and weights, and ids of 1 to 19 digits.
- Printing to pipes, sockets and terminals that were slow, full or non-blocking. Five signals during a
  run, a limit on file size, and closed standard streams. Each gave whole results or an exit that
  wasn't 0, and a failed `--out` kept the old file.
- `--out` with a private file, which kept its mode and owner, a dangling or looping link, a name of
  255 bytes, a folder and a device.
- Odd numbers of places and threads, repeated options, swapped files, no candidates, and programmes,
  choices and appeals that were each joined to themselves.
- A million candidates with 500 rounds of appeals, 50,000 numbers of places or a blank line after each
  row, all in under 4 s. Smaller exams with 6,000 combinations, and with 50,000 subjects (9 s).

## 2027-01-07, at 8de92d7

Two small bugs, both in refusing bad input. Well-formed input gave no wrong rank, cutoff or admission,
and no panic.

### Bugs

**1. If subjects are named by number, a repeated header is ranked as a candidate.** It happens when
two regions' files are joined, and the subjects have codes such as 101 or 041 for names.

    printf 'id,province,101,102\n1,Hue,9,8\n' > north.csv
    printf 'id,province,101,102\n2,Hanoi,7,8\n' > south.csv
    cat north.csv south.csv > all.csv
    echo 'A = 101 + 102' > a.txt
    ranks standings all.csv a.txt

It should refuse line 3 with 1, as it does when the subjects are words, or else rank 1 and 2 first and
second. Nobody is ahead of candidate 1, so rule 1 makes them first. It exited with 0 and no warning:

    1,Hue,17.00,2,1
    id,province,203.00,1,1
    2,Hanoi,15.00,3,1

`cutoffs --places 1` gave the place to the header, with a cutoff of 203.00. `--top-mark 10` catches
this one, but `--top-mark 100` doesn't catch the subjects `041,042`.

**2. A name may have a control character from U+0080 to U+009F.** Text that was converted from the
wrong encoding often has them. In bash:

    ranks standings examples/scores.csv examples/combinations.txt --merge-province $'Hue=X\xc2\x85Y'

It should exit with 2 and write nothing, since the ticket and README.md refuse a name with a control
character. It exited with 0, and printed U+0085, which some readers take for a line break, in three
rows. A programme or a province in a file is accepted with U+009B too, against NOTES.md. The ranks
were right.

### For the owner to decide

Each of these was tried, and exits with 0 and no warning. README.md or NOTES.md allows most of them.

1. **A file that's cut between two lines is ranked.** With the first four lines of examples/scores.csv,
   001 comes first in A. With those of examples/choices.csv, 004 loses Medicine to 001. Combinations
   can be cut within a line too: `A = math + physics`, without its `; math`, ties 001 with 002 and 003.
2. **One province can still be ranked as two,** with a first place in each. Rule 8 reads as if the
   first two were refused.
   - `Khánh Hòa` and `Khánh Hoà`, the two usual places for a Vietnamese tone mark
   - `Aydın` and `AYDIN`, or `İzmir` and `izmir`, which differ only in Turkish case
   - `Đà Nẵng` with U+0110, and with U+00D0, which looks the same
   - `Hue`, and `Hue` with an unseen U+200E, U+200D or U+00AD in it
3. **A misspelled NEW makes a province.** `Hue=Hanoy` leaves Hue's candidates ranked by themselves. A
   NEW that's only a no-break space is accepted too, and prints as a blank, as it does in the scores.
4. **With no `--top-mark`, 85 typed for 8.5 ranks first.**
5. **A candidate who is listed twice counts twice** if one id has a no-break space after it.
6. **A combination can be misread.** With the subjects `a`, `b` and `a+b`, `A = a+b` adds the first
   two. A combination that's named `#1` is dropped as a comment.

### What was tried

- 3,278 drawn exams of up to 70,000 candidates, against a reference written for this review. They had
  1 to 5,000 provinces (253 to 256 among them), scores and weights up to their limits, many ties and
  absences, ids of many shapes, CR LF, blank lines, rounds of appeals and merges. Standings and cutoffs
  matched in all, and both tables of `admit` in those of up to 9,000, where it was run.
- Each refusal of `--merge-province`, odd numbers and names, the same content twice, and the standings
  piped back in as scores.
- `--out` as an input by a link, a hard link and standard input. A kill while saving, which kept the
  old results and left one hidden partial file until the next run. Two runs saving to one file. Scores
  replaced or rewritten during a run, which gave the old results, the new ones or a refusal. Pipes that
  stalled for 200 s, in and out.
- Size. The ranks of 10.1 million candidates were right. A million took under 4 s in each of these: all
  tied, a province each, 3 million appeals, 600 combinations, 20,000 merges, twenty choices each, and
  300,000 programmes. Thirty merges took 0.32 s, against 0.30 s with none.
