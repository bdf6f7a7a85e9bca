# Notes

## Open questions about the spec
There are none.

## Rules that must always hold
1. Every question keeps the same options, and the same correct answer in substance.
2. An option or a solution that mentions options still means the same ones, wherever in the paper it's written.
3. Fixed questions never move.
4. Ascending numbers stay in order, and "none of the above" stays last.
5. A paper that's already within the balance limits stays untouched, and no paper ends up further from them. With `--by-section`, that holds of each section instead, byte for byte.
6. Nothing changes but the order of options and the letters that name them, and a paper is never left half written.
7. An answer or a solution only ever changes with its own section's question.
8. After a real run that ends without an error, each set question's right option is at the letter that was asked for.
9. A key only changes when that question's own right option moves, and then it names that option.
10. File names, web addresses and citations are saved exactly as they were written.

## Settled decisions
SPEC.md is a brief that leaves these out. The owner has accepted them.

- **A paper** is plain text or Markdown in English, with numbered questions and lettered options. Word and PDF files are refused.
- **The balance limits** are that no letter is the answer more than 3 times in a row, and each letter's count is within 1 of its fair share. Both can be set on the command line.
- **A fixed question** is one that's marked `[fixed]`, or named by `--fixed`. It still counts toward the balance.
- **If the limits can't be met,** the closest arrangement that was found is saved, and the command says so and exits with 1.
- **A letter that may or may not mean an option,** as in "B lies on the circle", isn't rewritten, and option B stays at B, which is right on either reading.
- **Descending numbers** needn't stay in order. The spec only names ascending ones.
- **A stem doesn't use a letter** that's only a unit, as in "20 °C", or part of a word, as in "triangle ABC", or an "A" or "a" that might be the article. So "angle B" under "triangle ABC" keeps option B in place.
- **Each letter in "points A, B and D"** is judged alone. Those that the stem uses are names, and the rest are unclear.
- **"Statement C" is a name if the stem has a point C,** so it can go stale if it meant option C.
- **A numeral** is any Roman one, a word from "zeroth" to "twentieth", or digits that are joined to a word, as in "pH3".
- **"None of the light escapes"** isn't like "none of the above", since nothing in it points at the options. "None of the pairs is matched" and "All are metals" are. When in doubt an option stays.
- **A read-only paper** isn't refused. Saving replaces the file and keeps its permissions, and a hard link to the paper keeps the old text.
- **An explanation in the key** is that question's solution, and follows every rule for one under "Solutions". A question may have one in each place. Under a line with several entries, a remark that may speak of an option is refused.
- **Working in the key** that reads as an answer with no letter in it, such as "= 20 m/s" or "3. Add them", is only working if the key also gives that question a letter. A letter there is one that could name an option of that question, so "3. So option B fails" is still read as an entry.
- **"Part A" in the key** isn't the paper's "Section A". It's refused as an unknown heading.
- **A section** starts at a heading such as "Section B: Physics" or "PART-II", unless that's inside a question or has no question of its own.
- **Numbers may start again in each section.** Then the sections need different names, every question has to be in one, and the key and the solutions repeat the headings in order. A question number means that section's question, unless its text names another section or is above the first.
- **`--fixed B:2`** fixes question 2 of section B. A plain number that several sections have is an error.
- **`--by-section`** judges and balances each section as if it were a paper, and the limits on the whole paper don't apply. It refuses a paper with no sections, or with a question above the first.
- **`--set 7=B`** puts question 7's right option at B, by the usual trade. The question keeps that letter and counts toward the balance, and the others are balanced around it. A setting that can't be read or carried out is an error that names the question.
- **A question with options after the start of the key** gets the paper refused, with that question's line number. Working such as "3. Add them" stays working.
- **`--set` may not change a paper that's already within the limits,** or leave one further from them. Such a setting is an error, which exits with 2 and saves nothing. So a teacher can't choose a new letter in a paper that an earlier run has balanced.
- **A solution that repeats its own question and options** is a solution, and not a question after the key, if it's under "Solutions" with that question's number, and its first line is that question's or doesn't end in a question mark.

## Other rules
- `--set` can't make a move that the balancing couldn't, such as one of a fixed question or of ascending numbers. It may put "Both A and C" above A or C.
- A setting for the letter that a question already has is never an error, even if the question is fixed. Nor is the same setting twice. Such a question is listed as set, and not as fixed.
- If the settings would leave the paper or a section further from the limits, the message names all of those in it that move an answer.
- The key starts at the first heading for a key or for solutions that comes after some options, so a question under "Solutions" is refused too.
- There, a numbered line with a list of options under it is a question, unless it's an entry, it's indented, or the list is a solution's. That's one with a verdict such as "(A) is wrong", or whose items each repeat that option of the question above and say more. Nor is it one if it's in its entry's paragraph, and the next entry has a higher number. A numbered line that asks something, with options right after the question mark, is a question however it's set, unless it gives an answer letter.
- A `[fixed]` on a line of its own between two questions fixes both, unless it touches the first and a blank line follows it. One in a heading or in directions doesn't fix the questions under them.
- A section's heading may have spaces around its hyphen, or a longer dash. An indented line right under a last option is part of that option, unless the numbers start again after it.
- A numbered list with no options is a section's instructions if a blank line follows it, and then the numbers start again with no new heading, or carry on from the section before.
- Such a list at the top of the paper is a section if it's under a heading with the same word as the next one. It's still instructions if that heading says "Instructions" or "Directions", or comes again, as in a list of contents.
- In a solution, a line such as "Part C: the anode" holds option C, unless the paper has such a section. If the first question is in no section, a heading right under a last option may be that option's end, so that question stays.
- With `--by-section`, or when the numbers start again, the text under a section's heading is never an answer or a solution. It covers the question just above only if the numbers go on rising there.
- Text names another section by its name ("Section B", "Sec. B"), by a word such as "previous" or "each" before "section" or "part", or by the first word of its title, with a capital ("Physics"). "Part (b)" names none.
- A solution that names only question numbers that its own section lacks covers them in every section. "The previous question" and "the next question" may be in another section.
- When the numbers start again, an entry is refused if it's under another section's title, such as "Physics" or "Section B Physics". So is a second entry for a question under one heading, if that key skips the next section. The message for an unknown or misplaced heading gives the entry's line and the heading's.
- A paper with no counted question at all is refused, with `--by-section` too.
- A file name or a web address is read as one word. So its digits aren't a number either, and `fig1.png` to `fig4.png` may be reordered.
- A second list uses the first's labels only in their own case, and not in "option A" or "vitamin A". Labels that are run together, as in "DBCA" or "A2, B1", count if two options say nothing else. None counts if the second list is no longer than the first and they could all name its own options above them, or if words such as "questions 2 and 3", "Case study", "why" or "bonus" come between the lists. A first list that's too short to have the answer's letter can't be the options. A question that's held for this is counted by its last list.
- A bare letter after "Fig." or the like is unclear too, as in "Fig. C is correct".
- In the key, a range with a colon and one letter, as in "1-3: C", is a key in blocks, and so is "1, 2, 3: CCC". "4-5 A" is question 4's answer.
- A move trades the right option with one other. The rest of the question's options stay.
- Moving stops once the paper is within the limits. `--tolerance 0` asks for the evenest key.
- The same paper and options always give the same result, and different papers get different keys, as do sections that are balanced apart.
- A letter's fair share comes only from the questions that offer it, and is rounded both ways.
- When both limits can't be met, shorter runs come before even counts.
- A question that isn't counted doesn't break a run.
- "Both A and C" stays below A and C unless the search can't balance the paper that way.
- A list of letters in an option stays alphabetical. One in a solution keeps its order, since it may be followed by "respectively".
- Numbers that can't be compared, such as "500 g" and "1 kg", are taken to be ascending. Ties count as ascending. The rule applies when at least half the options are numbers.
- So are numbers whose wording may reverse them, such as "minus 3", "300 BC", "cos 60°", "20% loss", "2−" and "Carbon-12", times and dates, and words such as "twice" and "double".
- The "one" in "Butan-2-one" is part of the name, and not a number.
- The wording around numerals is compared without its case, stops, commas, hyphens or a closing tag. It may have numerals of its own that don't vary, as in "I and II", "I and III".
- A numeral has to rise or tie through all the options that share its wording, so "I, II, IV, III" may move, as "1, 2, 4, 3" may.
- "All of the above", "Neither", "Cannot be determined" and the like stay where they are, even if that isn't last, and no option passes them.
- If one of those singles out options by their position, as "All options except the last one" does, nothing in the question moves.
- Nor does anything move if an option is like "Only the first", or is like "Both the gases above" and doesn't have exactly two above it, or if a letter is joined to a word or to other letters, as in "OptionC" and "options AB".
- Nor if a solution says "statement 3", "Hence (3)" or "the third graph is wrong", unless the stem has a numbered list.
- A last option that ends with a tag such as "[NEET 2019]", "(2 marks)" or "Ans: C" stays last.
- A letter in the labels' case is unclear, even if the stem uses it, after a word that isn't a known noun ("Salt C"), in brackets ("point (C)") or before a verdict ("Statement C is wrong").
- A letter that may start a term, as in "C-14", "C. V. Raman" and "C. tetani", is unclear, even after "option". So is one that more words follow in "the best choice is B cells".
- A `$C$` is unclear, and not a name, before a verdict or after "hence". So is an "A" that opens a sentence before a capital, a wide gap, or a word and then "the", and the B in "vitamin C, and B fails".
- A small "a" that reads like the article is unclear after "option" or in a list of letters, as in "b and a differ". Beside small labels, it's also unclear after a word such as "eliminate" or "only".
- A letter that isn't in the labels' case is unclear, and not part of a formula, if it only touches quotes or its own brackets, as in "i.e.(c)".
- The rule for letters after a noun also covers text between the options and the answer, and text under a heading that follows them.
- Stems are never rewritten. An option that a stem cites, or names after a word such as "answer" or "mark", stays in place.
- Nor are directions and passages, apart from a paragraph that's taken for a solution. They cover the questions that they name by number, or else those up to the next heading. At the top of the paper, those above the last heading cover the whole paper. Directions without a list of codes also cover the question just above them.
- A paragraph with no heading doesn't end the directions above it, even if it opens like "Case study". Its letters are also unclear in the question above it. Several in a row are one text, which covers just the questions that it names only if its first paragraphs name some. Text above a question's answer is no such paragraph, and under a question with no options, every paragraph after the first is one.
- An example of filling in the sheet may follow a bullet, a label or a colon, and "darkened" and "shaded" count. Text that opens as a passage has no such examples. Under a heading that doesn't say "Section", "Part", "Directions" or "Instructions", one still holds its option in the question just above, since it may be that one's solution.
- In directions, a list of all the options, as in "four options (A), (B), (C) and (D)", holds nothing back. A lettered list of codes, as in "(a) if both are true", holds back every option, and the report gives the line of its first code.
- A heading in the key is a Markdown heading or rule, or a title with "Section", "Part", "Set", "Batch" or "Code". "### Explanation" isn't one. Any other title, such as "Physics", counts as part of the solution above it, unless it's another section's.
- A line of the key that's numbered like the entry above it, and isn't indented, is an entry. If it can't be read, the paper is refused.
- A quantity such as "5 A" in a solution in the key is never rewritten, unless it's the key's only entry for question 5, or the key is itself written like "4 C". If question 5's answer is A, that answer stays, and so do the solution's letters.
- If a solution may hold another question's, as in "1. (C)  2. (C)" or "2, 3. Option C fits", neither question moves. Nor does a question whose solution seems to hold a question that wasn't found, such as one after "OR".
- If a question's text names another question, the letters in that text stay in place in both.
- A paper is refused, with a line number, if its answers disagree, if it answers a question or names an answer that isn't there, if it seems to have a key or solutions under no known heading, or if a heading, or a remark in the key that's no part of a solution, may speak of an option. A title such as "Set B" doesn't.
