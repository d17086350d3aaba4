# Notes

## Rules that must always hold
"I" is any candidate.

1. My national rank is one more than the number of candidates strictly ahead of me. My provincial rank
   counts just those of them who are in my province, after any merging.
2. Someone with my total is ahead of me only by the stated tie-breaking subjects, in their stated
   order. It's never by rounding, by id or by position in the file.
3. The results are the same at any thread count.
4. If I missed a subject, I'm left out of the combinations that use it. It never counts as zero, and
   a real zero never counts as an absence.
5. A cutoff never admits one of two fully tied candidates without the other.
6. After appeals, however many and in whatever order, the results are those that the corrected scores
   would have given from the start. Several files of appeals give what their lines would in one file.
7. Merging provinces never changes my totals or my national ranks.
8. Nobody holds two places, or a place that they didn't list or aren't eligible for.
9. Everyone in a programme has fewer people strictly ahead of them in it than it has places.
10. I'm never refused a programme that I'd prefer and am eligible for, while it has a place free or
    admits someone who isn't strictly ahead of me.
11. Of all the outcomes that keep rules 8 to 10, none would give me a programme that I'd prefer.
12. The order of the candidates' and programmes' lines never changes who gets what.
13. A mistake in the input, or a run that fails, never replaces good results with wrong or partial ones.
14. No result rests on one province split by case, spacing or how its accents were typed. Scores that
    split one are refused, even if a merge would join it again.
15. No result rests on a score above its stated top mark, and no admission on a floor that those marks
    put out of reach.
16. Neither a repeated header, nor an id repeated with other white space around it, ever counts as
    someone ahead of me.

## Other rules
Reading the input:
- Tabs around a field, or around a name in a merge, are ignored as spaces are. So `004` with a tab
  after it repeats `004`.
- White space in an id or any other name includes the spaces that have no width: U+180E, U+200B, U+2060
  and U+FEFF. Case follows Unicode's default rules, so `ß` is `SS`, but Turkish `ı` isn't `I`.
- A CR by itself isn't a line break, so a file that stops between CR and LF counts as cut short.
- A combination has no way to quote a subject's name, so one such as `C++` has to be renamed before it
  can be added to a total.
- A file of programmes or of choices may have only its header.
- A programme's places are digits alone, of any length, and are printed without leading zeros.
- A programme's province that's only other white space, such as a no-break space, is refused as
  missing. It doesn't open the programme to every province, as an empty one does.
- Spaces around each choice are ignored, and `Law;` ends with an empty choice.

Options:
- `--top-mark` is cut at its last `=`, so a subject's name may have one. Spaces around the subject and
  the mark are ignored. A mark that's repeated is refused even if it's the same.
- A merge's names have to be UTF-8.
- A name that's merged away doesn't count as a second spelling, so `Hanoi=HANOI` respells a province.

Which mistake is reported:
- A file that's cut short is reported before any other mistake in it.
- If several provinces are spelled in two ways, the one whose second spelling comes first is named.
- A score above its top mark is blamed on the file and line of its last appeal, or else on the scores.
- The merges are checked against the scores before any appeals are read. The programmes are checked
  after the combinations, and the choices last.
- Of several mistakes in programmes or in choices, the earliest line's is reported.
