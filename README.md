# Answer Key Balancer

`balance-key` edits a multiple-choice paper in place. It reorders options to spread the correct letters and break up long runs, and updates the answer key, the solutions and options such as "Both A and C" to match.

    stet release -o out/balance-key
    cp examples/science.txt /tmp/science.txt
    out/balance-key --dry-run /tmp/science.txt
    out/balance-key /tmp/science.txt

| Option | What it does |
|-|-|
| `-n`, `--dry-run` | Shows the moves that a real run would make, and saves nothing |
| `--by-section` | Judges and balances each section as if it were a paper, and not the paper as a whole |
| `--max-run N` | Allows the same letter at most N times in a row (3 by default) |
| `--tolerance N` | Allows a letter's count to be N away from its fair share (1 by default) |
| `--fixed 3,7,B:2` | Keeps these questions as they are, as `[fixed]` in a question does. `B:2` is question 2 of section B |
| `--set 3=A,B:2=d` | Puts each of these questions' right option at that letter, and balances the others around it |

It exits with 0 if the paper ends up within the limits. It exits with 1 if it doesn't, after saving the closest arrangement that it found and listing the questions that held it back. It exits with 2 if the paper couldn't be read or saved, or a setting couldn't be carried out. The report is printed after the save, so if it's lost, with code 101 or 141, the paper may have changed.

## Choosing a letter
`--set 7=B` trades question 7's right option with its option B, and rewrites the letters as for any move. The question keeps that letter and counts toward the balance. One that already has the letter stays there. It takes a list, in any case, and can be repeated. Questions are named as for `--fixed`.

If a setting can't be read or carried out, nothing is saved, and the message names the question. That's so if:

- The question is unknown or isn't counted, doesn't offer the letter, or is given two letters.
- The trade would move or pass something that [stays in place](#what-stays-in-place).
- It would move an answer in a paper that's already within the limits, since such a paper stays untouched. So choose letters in the run that balances the paper.
- The closest arrangement that was found with it is further from the limits than the paper was. With `--by-section`, this rule and the last apply to each section.

## The paper
A paper is plain text or Markdown, in English and UTF-8. Word and PDF files are refused. [examples/science.txt](examples/science.txt) is a whole one.

- **Questions** start with `7.`, `7)`, `Q7.` or `Question 7`, and their numbers rise through the paper, or through each section. Indent any other numbered list, unless the questions have a `Q`.
- **Options** start with `(A)`, `A)` or `A.`, in either case. Set a question's labels all alike. Those that share a line have a tab or two spaces between them. Indent an option's later lines.
- **Answers** go under the question, as `Answer: C` or `Ans. (c)`, or after the questions under `Answer Key`, as `7. C` or `7-C, 8-A`.
- **Solutions** go under the question, after its answer or `Solution:`, or after the questions under `Solutions`, numbered like the questions. If that heading also says "Answers" or "Key", as `Answers and Explanations` does, `2. C - Iron conducts` gives the answer as it does in the key. In both places, a formula such as `2. A - B = 5` is read that way too.
- **A solution may also be in the key,** on the lines under an entry that's alone on its line, up to the next entry or heading. It may start on the entry's own line, after a letter in brackets (`2. (C) Iron conducts`) or a hyphen with a space on each side (`2. C - Iron conducts`). It follows the same rules as one under `Solutions`, and a question may have one in each place. Working such as "= 20 m/s" or "3. Add them" is only working, if the key also gives question 20 or 3 a letter. Under a line with several entries, a remark that may speak of an option gets the paper refused.

All the questions come before the key and the solutions. A question with options after the start of either gets the paper refused, with its line number, unless it's missed in one of the ways [below](#known-mistakes). So put a second test in a file of its own. A solution may still go through its options, and one under `Solutions` may repeat its question. If a numbered step with a lettered list under it is taken for a question, indent the step.

A key in blocks, such as `1-3: C C C`, `Answer Key: CCC` or `CCC` under the heading, gets the paper refused, with its line number. Give each answer its own number. That's a guess from the letters A to E. Outside the key, a block is only noticed if it has three or more letters and they match the answers. A title that ends like a key, as "Answer Key (BCA)" does, is refused if those are the first answers of the paper or a section, if it has five or more capitals, or if the key has no entries.

A question that has no options or no single answer letter is listed, left alone and not counted.

## Sections
A section starts at a line such as `Section B`, `PART-II` or `## Section 2: Physics`. Its name is a letter, a number or a Roman numeral, and a title may follow a colon, a dash or a bracket. Such a line isn't a heading if it's between a question's number and its last option, or has no question of its own. A section's name in its heading never holds an option.

Numbers may start again in each section. If they do:

- The sections need different names, and every question has to be in one.
- The key and the solutions still follow all the questions. They repeat the headings in order, with or without titles, and may skip a section. An entry under no heading, or under an unknown or misplaced one, gets the paper refused.
- A question number in directions or a solution means that section's question. If the text also names another section, or is above the first, it covers that number in every section.
- The report says `Section B, question 2`, and `--fixed` needs `B:2` for a number that several sections have.

With `--by-section`, each section has its own fair shares and its own runs, whether or not the numbers start again. The report goes section by section, and lists held questions only for one that ends outside the limits. The paper is within the limits when every section is. A paper with no sections, or with a question above the first, is refused.

## What stays in place
- Fixed questions, which still count toward the balance.
- Ascending numbers, in digits or in words, such as "Only one" to "Only three". That includes three or more options that have the same wording around a numeral that never falls, such as "Class I" to "Class III", whatever the others say. The others may trade places. Two are enough if the rest are like "None of the above". A numeral is a Roman one, a word from "zeroth" to "twentieth", "zero", or digits that are joined to a word, as in "pH3". Digits with a letter and a hyphen before them, and a hyphen and a letter after them, as in "But-2-ene", are neither a number nor a numeral.
- Options such as "None of the above", in their usual wordings. That includes any that starts with "none", "all" or "no", and has "option", "choice", "alternative", "answer" or "statement", or a plural, among its first five words. It also includes any with a word like those and then one that points at the list, whatever the noun, as in "None of the compounds above" or "All the metals listed". So do "No error", "No improvement", "No correction" and "No change required", in an option of a few words. A plain "No change" may move.
- An option whose letter is used unclearly. "Option B", "Hence (B)" and "B is wrong" are rewritten, and "vitamin B", "5 A" and "A ball" aren't. But "B gives 5" could be either, so option B stays at B. Write "option B" to let it move, or `$B$` if it's a name.
- An option whose letter is in brackets between a comma and a full stop or another comma, as in "Its unit is the ampere, (A)." Letters in a list, and one after "hence", "so", "thus" or "therefore", are still rewritten.
- An option whose letter may be a citation's. That's one in brackets after a bracketed number, as in "Article 19 (1) (a)", after "Fig.", "eq.", "Figure 2." and the like, or in a copyright line. Such a line has "copyright", "©" or "rights reserved" in it, or sets off "(C) 2027" from the words before it. "Ans. (c)", "i.e. (c)", "The answer is (C) 1947" and the key's entry "(2) (c)" still name options.
- An option whose letter comes after a noun in an option or a solution, as in "statement C" or "Compounds A and B". Such a letter is a name only if the question's stem also uses it, in the same case, for something. The article "A" doesn't count. "Vitamin C", "hepatitis B", "Let C be", `$C$`, "P(A)" and units such as "5 A" are names whatever the stem says, unless a verdict follows, as in "`$C$` is wrong".
- An option that names its own letter, as "(A) Option A" does, and options that name each other in a circle.
- An option that directions above the question name after a word such as "option", "mark" or "choose", as in "Mark (D) if none fits", or before "if". The report gives the paper's first line that does so. A letter that a passage gives to something else, as in "an alkene (A)", is unclear in the questions under it. If either names some questions by number, it covers just those. But a sentence of directions holds nothing back if it starts with "Example" or "For example", and has "darken", "shade" or "OMR" in it, in any case.
- A question with two lettered lists that could each be its options. The second is the options, and may move, only if its labels are set differently and it uses two of the first's, as "A and C only" and "DBCA" do. So a question that lists statements A to D, and asks how many are true, stays too.
- A question that speaks of "the third option" or "the options before C", or whose options could be misread.

A paragraph between two questions that's no part of a solution covers the questions under it as directions do, whatever its first words. After an answer, a paragraph is taken for the solution, unless it's a heading or opens with "Directions", "Direction", "Instructions", "General Instructions", "Study the", "Case study", "Read", "Passage", "Comprehension" or "Paragraph". So there, one that opens with "Note:", or has no blank line above it, covers nothing below, and its letters may be rewritten. Put "Directions:" before it. A solution's paragraph such as "Direction of the force" is never rewritten, and holds the options that it may name, below it too.

Nothing in a file name or a web address names an option, so pictures move whole and links are saved as they were. That covers the target of a Markdown link or picture, a quoted `src` or `href`, an address with `://`, `www.` or a host and a slash, and a name with a common ending such as `.png` or `.pdf`. With another short ending, as in `option-c.xcf`, the letter is unclear. But outside a link or a tag, a name with no ending (`notes/option-c`) or with spaces (`option c graph.png`) is read as ordinary words, and may be rewritten.

The rule for nouns has a limit. If the stem has a point C, and the solution says "statement C" to mean option C, that's taken for a name, and goes stale when the option moves. Write "option C" there, or mark the question as fixed. Nouns are known from a list of common ones. After any other word a letter is usually unclear too, but a small "a" may be taken for the article, and a letter whose case isn't the labels' may be taken for part of a formula, as in "x/C".

## Known mistakes
All of this is judged from the wording, which can fool it, so look over the questions that it reports as moved.

- It reads "Q.1 to Q.3", "Question 1 to Question 3" and "questions 1 through 3" as naming only the first and the last, or just the first. So directions or a passage with such a range miss the rest. Write "Q1 to Q3" or "questions 1-3".
- It misses an option that directions name in other words, as in "mark your answer as (D)", "darken (D)" and "(D) is the answer".
- It rewrites directions that follow an answer and open with other words than those above ("Note: from here on, choose option D").
- It takes a result such as "Ans. 3" in the first of the numbered solutions for the start of solution 3, and gives the later solutions to that question.
- It leaves a stale key for a question that borrows another's options ("Which of the options in question 1 is transparent?").
- It rewrites the A in "A is true but R is false" as an option, unless the stem also uses that letter, as "Assertion (A)" does.
- It relabels a solution's lettered steps, or a bonus question's options under an answer, if they have the letters of all the wrong options.
- It takes a mistyped label on a shared line ("(C) Iron  (d) Rubber") for part of the option before it, which it moves with.
- It lets "Not among the options", "Above all", "Non of these", "Cannot be ascertained" and "Inadequate data" leave last place.
- It misses an "A" that reads like the article ("A cut corners"), a letter that reads like a unit ("In step 2 C fails"), and a letter that a stem only puts in brackets ("Why is (C) right?").
- It misses a position with nothing to mark it as an option's ("The third graph is linear"), a position in directions, and an option such as "Vice versa".
- It shuffles two numerals beside another option ("I, II, It varies"), and numerals whose wording differs ("Class I, Type II, Class III").
- It takes "Class-1-lever" for a chemical's name, and lets it move. It takes the digits in "2-butene" and "Buta-1,3-diene" for numbers, which may hold their options.
- An example that's worded any other way still holds its option ("E.g. fill circle C"), and so may one that an abbreviation or a line break seems to cut short. A real direction that's worded like an example holds nothing ("For example, darken (D) in a tie").
- In the key, working that starts with a question's number is also read as an entry if it has an option's letter in it ("3. So option B fails"), or if the key gives that question no letter. That question then isn't counted. A step such as "1. (B) is wrong" is taken for question 1's answer unless it's indented.
- It takes a later list for the options if that happens to use two of their labels, as the reasons "a) A is an insulator" and "b) B is brittle" do, or another question's "(a) AC" and "(b) DC", unless "why" or "bonus" comes between the lists. It does so too if the real options aren't found, because they're on the stem's line or have bold labels. Put such a list after the answer, or mark the question as fixed.
- It may rewrite a citation after an abbreviation that isn't on its list of common ones ("Illustr. (a)"), one that stands apart from its noun ("Fig. (a) is open, and (b) is closed"), or a footer with no year or word for copyright ("Page 4. (C) Apex Classes").
- It misses a section whose questions have no `Q` when the others' do, so number them all alike.
- It takes a step such as "Part 2: the force" in a solution for a heading, if a question or an entry comes next. That matters only with `--by-section`, or when the numbers start again. "Part (b)" is safe.
- It misses a question after the key that has no question mark, if it's indented, is in the middle of the key with no blank line above it, or could be the next numbered solution. It also misses one whose first line reads as an answer, such as "1. A - B is", and some whose stem has a line of numbers, whose labels are bold or a single space apart, whose number is like "(1)", or that are indented and have words after the question mark. That question's own key is then rewritten with an earlier question's.
- It moves text at the end of the last option along with it, if that's an indented line, a Markdown line break or a tag with no brackets ("NEET 2019"). It moves options that repeat a stem's labeled parts, as in a question on spotting the error, and leaves the stem's labels.
- It misses "©" and "Ⓒ" for option C, "Hence 3rd" and "The former two fail". It shuffles some rising values, such as "A quarter, A third, A half" and "e, e², e³".
- With parts inside sections, `--by-section` balances each part, and ignores the sections.
- It misses a second key that has no question numbers, if it has no heading ("Quick check: C C"), is among an entry's working, or has other words after it that aren't in brackets.
- It may take a symbol in brackets for an option if no full stop or comma follows it ("the ampere, (A) for short"), if no comma comes before it ("Its symbol is (A)."), or if it seems to start a list ("the ampere, (A), and (B) is wrong"). Write `$A$` there.

## What's proved and what's tested
Reading the paper is only tested. The proofs are about the counted questions as they were read, and hold for every run that doesn't stop with an error. So a paper that's misread can be saved with a wrong key or solution, and no warning. The [known mistakes](#known-mistakes) are cases of that.

**Proved of the moves**
- Each question keeps the same options and the same correct one.
- Each letter that was found to mean an option still means that option. A list that was found to be alphabetical, such as "Both A and C", names the same options and is still alphabetical.
- An option that was found to need its place keeps it, and one like "None of the above" keeps the same options above it.
- Each question that `--set` names has its right option at the chosen letter.

**Proved of the saved text**
- Each question's options are there in their new order, byte for byte apart from the letters that name options, and with the old labels and spacing between them.
- Each letter that was found to mean an option is updated to match the moves. A capital stays a capital, and a small letter stays small.
- Every other byte stays where it was.
- A question that was found to be fixed, is named by `--fixed` or just didn't move keeps its options and letters byte for byte. That includes the letter that was found for it in the key.
- A real run hands over exactly that text to be saved, in one update of one file. A dry run writes no file.

**Proved of the balance**
- A letter's fair share is the exact sum of its part in each question that offers it, rounded down and up.
- Without `--by-section`, if no run is too long and each letter is near enough to its fair share, the text comes back unchanged.
- Without `--by-section`, the key never gets further from the limits. That's judged first by how many answers make a run too long, and then by how far the counts are outside their limits.
- With `--by-section`, each section is judged from just the questions that were found in it, and none gets further from the limits. In one that's within them, each question keeps its options and letters byte for byte. If all are, the text comes back unchanged.

**Checked on every run, before a changed paper is saved**
- If a setting moves an answer, the paper or the section was outside the limits, and is no further from them. Otherwise the setting is refused. With `--set`, the rules about the limits rely on this check.
- Each letter is really where it was found, and no two changes overlap. Otherwise the command stops, since that would be a bug.
- The new text is read back. It has to have the same questions in the same sections, with the intended options and answers. Each letter in an option or a solution has to mean the intended option, or else keep that option in place. Otherwise the paper is refused. This uses the same reader, so it can't see a mistake that's made both times, such as a missed letter or the wrong list taken for the options.

**Only tested**
- Finding the questions, options, answers, solutions, directions and `[fixed]` marks, the ascending numbers, the options like "None of the above", and the letters that mean options. [src/wordings.tests](src/wordings.tests) tries the last three on hand-written phrases and invented words, which don't come from the reader's word lists.
- Finding the sections, and which section's question an answer, a solution, a number in the text, `--fixed B:2` or `--set B:2=D` means. So that an answer or a solution only changes with its own section's question is only tested, on generated papers too.
- Finding file names, web addresses and citations, a second list that could be the options, a key in blocks, and the paragraphs that cover later questions. So that addresses and citations are saved as they were written, and that the key follows the real options, is only tested, on generated ones too.
- Finding a question after the key. If one is missed, its key can be taken for an earlier question's, and rewritten though its own options didn't move.
- That a setting which moves an answer is only refused when one of the reasons above applies.
- Listing each question's answer and its number of options, which is what the balance is judged from.
- That the search balances a paper. It may miss a balanced key that exists. It's tested against trying every key on short papers, and on long ones with a balanced key planted in them.
- The command's options, its report and its exit code, and that no paper makes it crash.
- That a paper is never left half written, after a crash while saving or two runs at once.
