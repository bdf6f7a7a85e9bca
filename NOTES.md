# Notes

## Open questions about the spec
SPEC.md is a brief, so these were decided here.

- **What does a paper look like?** Plain text or Markdown in English, with numbered questions and lettered options. Word and PDF files are refused.
- **What are the balance limits?** No letter is the answer more than 3 times in a row, and each letter's count is within 1 of its fair share. Both can be set on the command line.
- **What is a fixed question?** One that's marked `[fixed]`, or named by `--fixed`. It still counts toward the balance.
- **What if the limits can't be met?** The closest arrangement that was found is saved, and the command says so and exits with 1.
- **What if a letter may or may not mean an option,** as in "B lies on the circle"? The letter isn't rewritten and option B stays at B, which is right on either reading.
- **Do descending numbers stay in order too?** No. The spec only names ascending ones.

## Rules that must always hold
1. Every question keeps the same options, and the same correct answer in substance.
2. An option or a solution that mentions options still means the same ones.
3. Fixed questions never move.
4. Ascending numbers stay in order, and "none of the above" stays last.
5. A paper that's already within the balance limits stays untouched, and no paper ends up further from them.
6. Nothing changes but the order of options and the letters that name them, and a paper is never left half written.
