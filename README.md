# Answer Key Balancer

Teachers tend to put the right answer third, and students notice. `balance-key` edits a multiple-choice paper in place, and reorders options until the correct letters are spread out. It updates the answer key, the solutions and options such as "Both A and C" to match. It leaves ascending numbers in order, keeps "None of the above" last, and never moves a question that's marked `[fixed]`.

## Balancing a paper
These commands build the program, and balance a copy of [examples/science.txt](examples/science.txt). The build takes a few minutes the first time.

    stet release -o out/balance-key
    cp examples/science.txt out/science.txt
    out/balance-key out/science.txt

Seven of that paper's eight answers are C. The report shows the counts before and after, and each answer that moved:

    Before: A 0, B 0, C 7, D 1; longest run 4
    After:  A 1, B 3, C 3, D 1; longest run 2
    Question 1: C -> B
    Question 6: C -> B
    Question 7: C -> A
    Question 8: C -> B
    Reordered 4 questions. The paper is now within the limits.

Here is question 7 before the run, with its entry in the key and its solution:

    7. Which of these is a noble gas?
    (A) Chlorine
    (B) Ozone
    (C) Argon
    (D) Both A and B

    7. C

    7. Only (C) has a full outer shell. This rules out A and B.

Afterward, Argon has traded places with Chlorine, and every letter that named either of them has followed:

    7. Which of these is a noble gas?
    (A) Argon
    (B) Ozone
    (C) Chlorine
    (D) Both B and C

    7. A

    7. Only (A) has a full outer shell. This rules out C and B.

A paper is within the limits when no letter is the answer more than 3 times in a row, and each letter's count is within 1 of its fair share. Such a paper stays untouched. If the program can't tell whether a letter means an option, it leaves that option where it is. It judges that from the wording, which can fool it, so look over the questions that it moves, and see the [known mistakes](#known-mistakes).

| Option | What it does |
|-|-|
| `-n`, `--dry-run` | Shows the moves that a real run would make, and saves nothing |
| `--by-section` | Judges and balances each section as if it were a paper, and not the paper as a whole |
| `--max-run N` | Allows the same letter at most N times in a row (3 by default) |
| `--tolerance N` | Allows a letter's count to be N away from its fair share (1 by default) |
| `--fixed 3,7,B:2` | Keeps these questions as they are, as `[fixed]` in a question does. `B:2` is question 2 of section B |
| `--set 3=A,B:2=d` | Puts each of these questions' right option at that letter, and balances the others around it |

It exits with 0 if the paper ends up within the limits. It exits with 1 if it doesn't, after saving the closest arrangement that it found and listing the questions that held it back. It exits with 2 if the paper couldn't be read or saved, or a setting couldn't be carried out. The report is printed after the save, so if it's lost, with code 101 or 141, the paper may have changed.

## What's proved and what's tested
Moving the options and writing the new text are proved. Reading the paper is only tested, so a paper that's misread can be saved with a wrong key or solution, and no warning. The proofs are about the counted questions as they were read, and hold for every run that doesn't stop with an error.

**These rules are proved.**
- Each question keeps the same options and the same correct one. Each question that `--set` names has its right option at the chosen letter.
- Each letter that was found to mean an option still means that option, and keeps its case. A list in an option that was found to be alphabetical, such as "Both A and C", names the same options and is still alphabetical.
- An option that was found to need its place keeps it, and one like "None of the above" keeps the same options above it.
- The saved text has each question's options in their new order, with the old labels and spacing between them, and with the letters that were found to name options updated. Every other byte stays as it was.
- A question that was found to be fixed, is named by `--fixed` or just didn't move keeps its options and letters byte for byte. That includes the letter that was found for it in the key.
- A real run hands over exactly that text to be saved, in one update of one file. A dry run writes no file.
- A letter's fair share is the exact sum of its part in each question that offers it, rounded down and up.
- A paper that's within the limits comes back unchanged, and no paper gets further from them. That's judged first by how many answers make a run too long, and then by how far the counts are outside their limits.
- With `--by-section`, that last rule holds of each section instead, which is judged from just the questions that were found in it. In one that's within the limits, each question keeps its options and letters byte for byte. If all are, the paper comes back unchanged.

**These are checked on every run, before a changed paper is saved.**
- A setting that moves an answer is refused, unless the paper or the section was outside the limits and is no further from them. With `--set`, the rules about the limits rely on this check.
- Each letter has to be where it was found, and no two changes may overlap. Otherwise the command stops, since that would be a bug.
- The new text is read back, and the paper is refused unless it has the same questions in the same sections, with the intended options and answers. Each letter in an option or a solution has to mean the intended option, or else keep that option in place. This uses the same reader, so it can't see a mistake that's made both times, such as a missed letter or the wrong list taken for the options.

**The rest is only tested.**
- Tests check that it finds the questions, options, answers, solutions and `[fixed]` marks, and the directions that cover each question. They check that it lists each answer and number of options, which the balance is judged from.
- They check that it finds ascending numbers, options like "None of the above" and the letters that mean options. [src/wordings.tests](src/wordings.tests) tries those on phrases and invented words that don't come from the reader's word lists.
- They check that it finds the sections, and knows which section's question an answer, a solution or a number means, in the paper or on the command line. So it's only tested that a key or a solution changes with its own section's question.
- They check that it finds file names, web addresses, citations, a second list that could be the options, a key in blocks and a question after the key. So it's only tested that addresses and citations are saved as they were written, and that the key follows the real options.
- The search may miss a balanced key that exists. Tests compare it with trying every key on short papers, and plant a balanced key in long ones.
- Tests check the command's options, its report and its exit code, that a setting is only refused for the [reasons below](#choosing-a-letter), and that damaged papers don't crash it.
- They check that a paper is never left half written, after a crash while saving or two runs at once.

## Known mistakes
These are the wordings that are known to fool the program, by what to check after a run.

### Check the key
These mistakes can leave a wrong answer in the key.

- It leaves a stale key for a question that borrows another's options ("Which of the options in question 1 is transparent?").
- It takes a later list for the options if that happens to use two of their labels, as the reasons "a) A is an insulator" and "b) B is brittle" do, or another question's "(a) AC" and "(b) DC", unless "why" or "bonus" comes between the lists. It does so too if the real options aren't found, because they're on the stem's line or have bold labels. Put such a list after the answer, or mark the question as fixed.
- It misses a question after the key that has no question mark, if it's indented, is in the middle of the key with no blank line above it, or could be the next numbered solution. It also misses one whose first line reads as an answer, such as "1. A - B is", and some whose stem has a line of numbers, whose labels are bold or a single space apart, whose number is like "(1)", or that are indented and have words after the question mark. That question's own key is then rewritten with an earlier question's.
- It misses a section whose questions have no `Q` when the others' do, so number them all alike.
- It misses a second key that has no question numbers, if it has no heading ("Quick check: C C"), is among an entry's working, or has other words after it that aren't in brackets.
- In the key, working that starts with a question's number is also read as an entry if it has an option's letter in it ("3. So option B fails"), or if the key gives that question no letter. That question then isn't counted. A step such as "1. (B) is wrong" is taken for question 1's answer unless it's indented.
- It moves options that repeat a stem's labeled parts, as in a question on spotting the error, and leaves the stem's labels.

### Check the questions under directions or a passage
These can change what a right option says, or move an option that the directions name.

- It reads "Q.1 to Q.3", "Question 1 to Question 3" and "questions 1 through 3" as naming only the first and the last, or just the first. So directions or a passage with such a range miss the rest. Write "Q1 to Q3" or "questions 1-3".
- It misses an option that directions name in other words, as in "mark your answer as (D)", "darken (D)" and "(D) is the answer".
- It rewrites directions that follow an answer and open with other words than those above ("Note: from here on, choose option D").
- An example that's worded any other way still holds its option ("E.g. fill circle C"), and so may one that an abbreviation or a line break seems to cut short. A real direction that's worded like an example holds nothing ("For example, darken (D) in a tie").

### Check the letters in solutions and options
These can leave an old letter behind, or rewrite one that names no option.

- It takes a result such as "Ans. 3" in the first of the numbered solutions for the start of solution 3, and gives the later solutions to that question.
- It misses an "A" that reads like the article ("A cut corners"), a letter that reads like a unit ("In step 2 C fails"), and a letter that a stem only puts in brackets ("Why is (C) right?").
- It misses a position with nothing to mark it as an option's ("The third graph is linear"), a position in directions, and an option such as "Vice versa".
- It misses "©" and "Ⓒ" for option C, "Hence 3rd" and "The former two fail".
- It rewrites the A in "A is true but R is false" as an option, unless the stem also uses that letter, as "Assertion (A)" does.
- It relabels a solution's lettered steps, or a bonus question's options under an answer, if they have the letters of all the wrong options.
- It may rewrite a citation after an abbreviation that isn't on its list of common ones ("Illustr. (a)"), one that stands apart from its noun ("Fig. (a) is open, and (b) is closed"), or a footer with no year or word for copyright ("Page 4. (C) Apex Classes").
- It may take a symbol in brackets for an option if no full stop or comma follows it ("the ampere, (A) for short"), if no comma comes before it ("Its symbol is (A)."), or if it seems to start a list ("the ampere, (A), and (B) is wrong"). Write `$A$` there.

### Check the order of the options
These can move what should have stayed, or hold what could have moved.

- It takes a mistyped label on a shared line ("(C) Iron  (d) Rubber") for part of the option before it, which it moves with.
- It moves text at the end of the last option along with it, if that's an indented line, a Markdown line break or a tag with no brackets ("NEET 2019").
- It lets "Not among the options", "Above all", "Non of these", "Cannot be ascertained" and "Inadequate data" leave last place.
- It shuffles two numerals beside another option ("I, II, It varies"), and numerals whose wording differs ("Class I, Type II, Class III").
- It shuffles some rising values, such as "A quarter, A third, A half" and "e, e², e³".
- It takes "Class-1-lever" for a chemical's name, and lets it move. It takes the digits in "2-butene" and "Buta-1,3-diene" for numbers, which may hold their options.

### Check the sections in the report
These can make it balance the wrong groups of questions.

- It takes a step such as "Part 2: the force" in a solution for a heading, if a question or an entry comes next. That matters only with `--by-section`, or when the numbers start again. "Part (b)" is safe.
- With parts inside sections, `--by-section` balances each part, and ignores the sections.

## How to write a paper
A paper is plain text or Markdown, in English and UTF-8. Word and PDF files are refused.

- **Questions** start with `7.`, `7)`, `Q7.` or `Question 7`, and their numbers rise through the paper, or through each section. Indent any other numbered list, unless the questions have a `Q`.
- **Options** start with `(A)`, `A)` or `A.`, in either case. Set a question's labels all alike. Those that share a line have a tab or two spaces between them. Indent an option's later lines.
- **Answers** go under the question, as `Answer: C` or `Ans. (c)`, or after the questions under `Answer Key`, as `7. C` or `7-C, 8-A`.
- **Solutions** go under the question, after its answer or `Solution:`, or after the questions under `Solutions`, numbered like the questions. If that heading also says "Answers" or "Key", as `Answers and Explanations` does, `2. C - Iron conducts` gives the answer as it does in the key. In both places, a formula such as `2. A - B = 5` is read that way too.
- **A solution may also be in the key,** on the lines under an entry that's alone on its line, up to the next entry or heading. It may start on the entry's own line, after a letter in brackets (`2. (C) Iron conducts`) or a hyphen with a space on each side (`2. C - Iron conducts`). It follows the same rules as one under `Solutions`, and a question may have one in each place. Working such as "= 20 m/s" or "3. Add them" is only working, if the key also gives question 20 or 3 a letter. Under a line with several entries, a remark that may speak of an option gets the paper refused.

All the questions come before the key and the solutions. A question with options after the start of either gets the paper refused, with its line number, unless it's missed in one of the [known ways](#check-the-key). So put a second test in a file of its own. A solution may still go through its options, and one under `Solutions` may repeat its question. If a numbered step with a lettered list under it is taken for a question, indent the step.

A key in blocks, such as `1-3: C C C`, `Answer Key: CCC` or `CCC` under the heading, gets the paper refused, with its line number. Give each answer its own number. That's a guess from the letters A to E. Outside the key, a block is only noticed if it has three or more letters and they match the answers. A title that ends like a key, as "Answer Key (BCA)" does, is refused if those are the first answers of the paper or a section, if it has five or more capitals, or if the key has no entries.

A question that has no options or no single answer letter is listed, left alone and not counted.

## Sections
A section starts at a line such as `Section B`, `PART-II` or `## Section 2: Physics`. Its name is a letter, a number or a Roman numeral, and a title may follow a colon, a dash or a bracket. Such a line isn't a heading if it's between a question's number and its last option, or has no question of its own. A section's name in its heading never holds an option.

Numbers may start again in each section. If they do:

- The sections need different names, and every question has to be in one.
- The key and the solutions still follow all the questions. They repeat the headings in order, with or without titles, and may skip a section. An entry under no heading, or under an unknown or misplaced one, gets the paper refused.
- A question number in directions or a solution means that section's question. If the text also names another section, or is above the first, it covers that number in every section.
- The report says `Section B, question 2`, and `--fixed` needs `B:2` for a number that several sections have.

With `--by-section`, each section has its own fair shares and its own runs, whether or not the numbers start again. The report goes section by section, and lists held questions only for one that ends outside the limits. The paper is within the limits when every section is. A paper with no sections, or with a question above the first, is refused.

## Choosing a letter
`--set 7=B` trades question 7's right option with its option B, and rewrites the letters as for any move. The question keeps that letter and counts toward the balance. One that already has the letter stays there. It takes a list, in any case, and can be repeated. Questions are named as for `--fixed`.

If a setting can't be read or carried out, nothing is saved, and the message names the question. That's so if:

- The question is unknown or isn't counted, doesn't offer the letter, or is given two letters.
- The trade would move or pass something that [stays in place](#what-stays-in-place).
- It would move an answer in a paper that's already within the limits, since such a paper stays untouched. So choose letters in the run that balances the paper.
- The closest arrangement that was found with it is further from the limits than the paper was. With `--by-section`, this rule and the last apply to each section.

## What stays in place
These don't move:

- Fixed questions, which still count toward the balance.
- Ascending numbers, in digits or in words, such as "Only one" to "Only three". That includes three or more options that have the same wording around a numeral that never falls, such as "Class I" to "Class III", whatever the others say. The others may trade places. Two are enough if the rest are like "None of the above". A numeral is a Roman one, a word from "zeroth" to "twentieth", "zero", or digits that are joined to a word, as in "pH3". Digits with a letter and a hyphen before them, and a hyphen and a letter after them, as in "But-2-ene", are neither a number nor a numeral.
- Options such as "None of the above", in their usual wordings. That includes any that starts with "none", "all" or "no", and has "option", "choice", "alternative", "answer" or "statement", or a plural, among its first five words. It also includes any with a word like those and then one that points at the list, whatever the noun, as in "None of the compounds above" or "All the metals listed". So do "No error", "No improvement", "No correction" and "No change required", in an option of a few words. A plain "No change" may move.
- An option whose letter is used unclearly. "Option B", "Hence (B)" and "B is wrong" are rewritten, and "vitamin B", "5 A" and "A ball" aren't. But "B gives 5" could be either, so option B stays at B. Write "option B" to let it move, or `$B$` if it's a name.
- An option whose letter is in brackets between a comma and a full stop or another comma, as in "Its unit is the ampere, (A)." Letters in a list, and one after "hence", "so", "thus" or "therefore", are still rewritten.
- An option whose letter may be a citation's. That's one in brackets after a bracketed number, as in "Article 19 (1) (a)", after "Fig.", "eq.", "Figure 2." and the like, or in a copyright line. Such a line has "copyright", "©" or "rights reserved" in it, or sets off "(C) 2027" from the words before it. "Ans. (c)", "i.e. (c)", "The answer is (C) 1947" and the key's entry "(2) (c)" still name options.
- An option whose letter comes after a noun in an option or a solution, as in "statement C" or "Compounds A and B". Such a letter is a name only if the question's stem also uses it, in the same case, for something. The article "A" doesn't count. "Vitamin C", "hepatitis B", "Let C be", `$C$`, "P(A)" and units such as "5 A" are names whatever the stem says, unless a verdict follows, as in "`$C$` is wrong".
- An option that names its own letter, as "(A) Option A" does, and options that name each other in a circle.
- An option that directions above the question name after a word such as "option", "mark" or "choose", as in "Mark (D) if none fits", or before "if". The report gives the paper's first line that does so. A letter that a passage gives to something else, as in "an alkene (A)", is unclear in the questions under it. If either names some questions by number, it covers just those. But a sentence of directions holds nothing back if it starts with "Example" or "For example", and has "darken", "shade" or "OMR" in it, in any case.
- A question with two lettered lists that could each be its options. The second is the options, and may move, only if its labels are set differently and it uses two of the first's, as "A and C only" and "DBCA" do. So a question that lists statements A to D, and asks how many are true, stays too.
- A question that speaks of "the third option" or "the options before C", or whose options could be misread.

A paragraph between two questions that's no part of a solution covers the questions under it as directions do, whatever its first words. After an answer, a paragraph is taken for the solution, unless it's a heading or opens with "Directions", "Direction", "Instructions", "General Instructions", "Study the", "Case study", "Read", "Passage", "Comprehension" or "Paragraph". So there, one that opens with "Note:", or has no blank line above it, covers nothing below, and its letters may be rewritten. Put "Directions:" before it. A solution's paragraph such as "Direction of the force" is never rewritten, and holds the options that it may name, below it too.

Nothing in a file name or a web address names an option, so pictures move whole and links are saved as they were. That covers the target of a Markdown link or picture, a quoted `src` or `href`, an address with `://`, `www.` or a host and a slash, and a name with a common ending such as `.png` or `.pdf`. With another short ending, as in `option-c.xcf`, the letter is unclear. But outside a link or a tag, a name with no ending (`notes/option-c`) or with spaces (`option c graph.png`) is read as ordinary words, and may be rewritten.

The rule for nouns has a limit. If the stem has a point C, and the solution says "statement C" to mean option C, that's taken for a name, and goes stale when the option moves. Write "option C" there, or mark the question as fixed. Nouns are known from a list of common ones. After any other word a letter is usually unclear too, but a small "a" may be taken for the article, and a letter whose case isn't the labels' may be taken for part of a formula, as in "x/C".

[NOTES.md](NOTES.md) has the finer rules.

## The code
[src/revision.stet](src/revision.stet) takes a paper from its old text to its new one, and its claims are the place to start. It calls `reader`, then `groups` and `balance` to choose the moves, and then `writer`. The reader gets the numbered entries from `outline`, collects each question's answers and solutions in `dossiers`, has `directions` share out the text that covers it, and asks `pins` which options have to stay. `strays` refuses a paper with a key that wasn't read.

A module's tests are beside it, and `src/command_*.tests` run the whole command. `stet test` runs them all, and `stet prove` proves the claims.
