# Reviews

## 2027-01-07, at 8de92d7

Two small bugs, both in refusing bad input. Well-formed input gave no wrong rank, cutoff or admission,
and no panic.

### Bugs

**1. If subjects are named by number, a repeated header is ranked as a candidate.** It happens when
two regions' files are joined, and the subjects have codes such as 101 or 041 for names.

    printf 'id,province,101,102\n1,Hue,9,8\n' > north.csv
    printf 'id,province,101,102\n2,Hanoi,7,8\n' > south.csv
    cat north.csv south.csv > all.csv
    echo 'A = 101 + 102' > a.txt
    ranks standings all.csv a.txt

It should refuse line 3 with 1, as it does when the subjects are words, or else rank 1 and 2 first and
second. Nobody is ahead of candidate 1, so rule 1 makes them first. It exited with 0 and no warning:

    1,Hue,17.00,2,1
    id,province,203.00,1,1
    2,Hanoi,15.00,3,1

`cutoffs --places 1` gave the place to the header, with a cutoff of 203.00. `--top-mark 10` catches
this one, but `--top-mark 100` doesn't catch the subjects `041,042`.

**2. A name may have a control character from U+0080 to U+009F.** Text that was converted from the
wrong encoding often has them. In bash:

    ranks standings examples/scores.csv examples/combinations.txt --merge-province $'Hue=X\xc2\x85Y'

It should exit with 2 and write nothing, since the ticket and README.md refuse a name with a control
character. It exited with 0, and printed U+0085, which some readers take for a line break, in three
rows. A programme or a province in a file is accepted with U+009B too, against NOTES.md. The ranks
were right.

### For the owner to decide

Each of these was tried, and exits with 0 and no warning. README.md or NOTES.md allows most of them.

1. **A file that's cut between two lines is ranked.** With the first four lines of examples/scores.csv,
   001 comes first in A. With those of examples/choices.csv, 004 loses Medicine to 001. Combinations
   can be cut within a line too: `A = math + physics`, without its `; math`, ties 001 with 002 and 003.
2. **One province can still be ranked as two,** with a first place in each. Rule 8 reads as if the
   first two were refused.
   - `Khánh Hòa` and `Khánh Hoà`, the two usual places for a Vietnamese tone mark
   - `Aydın` and `AYDIN`, or `İzmir` and `izmir`, which differ only in Turkish case
   - `Đà Nẵng` with U+0110, and with U+00D0, which looks the same
   - `Hue`, and `Hue` with an unseen U+200E, U+200D or U+00AD in it
3. **A misspelled NEW makes a province.** `Hue=Hanoy` leaves Hue's candidates ranked by themselves. A
   NEW that's only a no-break space is accepted too, and prints as a blank, as it does in the scores.
4. **With no `--top-mark`, 85 typed for 8.5 ranks first.**
5. **A candidate who is listed twice counts twice** if one id has a no-break space after it.
6. **A combination can be misread.** With the subjects `a`, `b` and `a+b`, `A = a+b` adds the first
   two. A combination that's named `#1` is dropped as a comment.

### What was tried

- 3,278 drawn exams of up to 70,000 candidates, against a reference written for this review. They had
  1 to 5,000 provinces (253 to 256 among them), scores and weights up to their limits, many ties and
  absences, ids of many shapes, CR LF, blank lines, rounds of appeals and merges. Standings and cutoffs
  matched in all, and both tables of `admit` in those of up to 9,000, where it was run.
- Each refusal of `--merge-province`, odd numbers and names, the same content twice, and the standings
  piped back in as scores.
- `--out` as an input by a link, a hard link and standard input. A kill while saving, which kept the
  old results and left one hidden partial file until the next run. Two runs saving to one file. Scores
  replaced or rewritten during a run, which gave the old results, the new ones or a refusal. Pipes that
  stalled for 200 s, in and out.
- Size. The ranks of 10.1 million candidates were right. A million took under 4 s in each of these: all
  tied, a province each, 3 million appeals, 600 combinations, 20,000 merges, twenty choices each, and
  300,000 programmes. Thirty merges took 0.32 s, against 0.30 s with none.
