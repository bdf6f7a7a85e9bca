# Answer Key Balancer

`balance-key` edits a multiple-choice paper in place. It reorders options to spread the correct letters and break up long runs, and updates the answer key, the solutions and options such as "Both A and C" to match.

    stet release -o out/balance-key
    cp examples/science.txt /tmp/science.txt
    out/balance-key --dry-run /tmp/science.txt
    out/balance-key /tmp/science.txt

| Option | What it does |
|-|-|
| `-n`, `--dry-run` | Shows the moves that a real run would make, and saves nothing |
| `--max-run N` | Allows the same letter at most N times in a row (3 by default) |
| `--tolerance N` | Allows a letter's count to be N away from its fair share (1 by default) |
| `--fixed 3,7` | Keeps these questions as they are, as `[fixed]` in a question does |

It exits with 0 if the paper ends up within the limits. It exits with 1 if it doesn't, after saving the closest arrangement that it found and listing the questions that held it back. It exits with 2 if the paper couldn't be read or saved.

## The paper
A paper is plain text or Markdown, in English and UTF-8. [examples/science.txt](examples/science.txt) is a whole one.

- **Questions** start with `7.`, `7)`, `Q7.` or `Question 7`, and their numbers rise through the paper. Indent any other numbered list, unless the questions have a `Q`.
- **Options** start with `(A)`, `A)` or `A.`, in either case. Those that share a line have a tab or two spaces between them. Indent an option's later lines.
- **Answers** go under the question, as `Answer: C` or `Ans. (c)`, or after the questions under `Answer Key`, as `7. C` or `7-C, 8-A`.
- **Solutions** go under the question, after its answer or `Solution:`, or after the questions under `Solutions`, numbered like the questions.

A question that has no options or no single answer letter is listed, left alone and not counted.

## What stays in place
- Fixed questions.
- Ascending numbers. That includes options that all have the same wording around a numeral that never falls, such as "Class I" to "Class IV", leaving aside any like "None of the above". A numeral is a Roman one from I to XX, a word from "first" to "twelfth", or "zero".
- Options such as "None of the above". That includes any that starts with "none", "all" or "no", and has "option", "choice", "alternative", "answer" or "statement", or a plural, among its first five words.
- An option whose letter is used unclearly. "Option B", "Hence (B)" and "B is wrong" are rewritten, and "vitamin B", "5 A" and "A ball" aren't. But "B gives 5" could be either, so option B stays at B. Write "option B" to let it move, or `$B$` if it's a name.
- An option whose letter comes after a noun in an option or a solution, as in "statement C" or "Compounds A and B". Such a letter is a name only if the question's stem also uses it, in the same case, for something. The article "A" doesn't count. "Vitamin C", "hepatitis B", "Let C be", `$C$`, "P(A)" and units such as "5 A" are always names.
- A question that speaks of "the third option", or whose options could be misread.

The rule for nouns has a limit. If the stem has a point C, and the solution says "statement C" to mean option C, that's taken for a name, and goes stale when the option moves. Write "option C" there, or mark the question as fixed. Nouns are known from a list of common ones. After any other word a letter is usually unclear too, but a small "a" may be taken for the article, and a letter whose case isn't the labels' may be taken for part of a formula, as in "Graph-C".

Letters are told apart by the words around them, which unusual wording can fool, so look over the questions that it reports as moved. Directions that cover several questions are never rewritten, so if they name a letter, mark those questions as fixed.

## What's proved and what's tested
These are proved of the questions as they were read:
- Each keeps the same options and the same correct one.
- Each letter that was found to mean an option still means that option.
- A question that was found to be fixed, or is named by `--fixed`, doesn't move. Nor does an option that was found to need its place, and one like "None of the above" keeps the same options above it.
- If no run is too long and each letter is near enough to its fair share, the text comes back unchanged. Working out the fair share is only tested.
- The key never gets further from the limits, judged first by its runs and then by its counts.
- A dry run writes no file.

Reading the paper is only tested. That includes finding the `[fixed]` marks, the ascending numbers, the options like "None of the above" and the letters that mean options. Writing the new text is tested too, and on every run that text is read back before it's saved, to check its options and answers. Tests also cover crashes while saving, and two runs at once.

The search may miss a balanced key that exists. It's tested against trying every key on short papers, and on long ones with a balanced key planted in them.
