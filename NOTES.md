# Notes

## Open questions about the spec
There are none.

## Rules that must always hold
1. Every question keeps the same options, and the same correct answer in substance. Its key changes only when its own right option moves, and then names that option. Neither a key nor a solution ever changes with another section's question.
2. An option or a solution that mentions options still means the same ones, wherever in the paper it's written.
3. Fixed questions never move.
4. Ascending numbers stay in order, and "none of the above" stays last.
5. A paper that's already within the balance limits stays untouched, and no paper ends up further from them. With `--by-section`, that holds of each section instead, byte for byte.
6. Nothing changes but the order of options and the letters that name them, so file names, web addresses and citations are saved exactly as they were written. A paper is never left half written.
7. After a real run that ends without an error, each set question's right option is at the letter that was asked for.

## Other rules
Neither SPEC.md nor README.md gives these.

### Balancing and saving
- A move trades the right option with one other, and the rest stay. Moving stops once the paper is within the limits, so `--tolerance 0` asks for the evenest key.
- The same paper and options always give the same result. Different papers get different keys, as do sections that are balanced apart.
- A question that isn't counted doesn't break a run. A paper with no counted question at all is refused, with `--by-section` too.
- "Both A and C" stays below A and C, unless the search can't balance the paper that way or `--set` puts it above them.
- A list of letters in a solution keeps its order, unlike one in an option, since it may be followed by "respectively".
- A setting for the letter that a question already has is never an error, even if the question is fixed, and it's then listed as set. Nor is the same setting twice an error.
- If the settings would leave the paper or a section further from the limits, the message names all of those in it that move an answer.
- A `[fixed]` on a line of its own between two questions fixes both, unless it touches the first and a blank line follows it. One in a heading or in directions doesn't fix the questions under them.
- A read-only paper isn't refused. Saving replaces the file and keeps its permissions, and a hard link to the paper keeps the old text.

### The key and the solutions
- The key starts at the first heading for a key or for solutions that comes after some options.
- After that, a numbered line with a list of options under it is a question, unless it's an entry, it's indented, or the list is a solution's. That's one with a verdict such as "(A) is wrong", or whose items each repeat that option of the question above and say more. Nor is it one if it's in its entry's paragraph, and the next entry has a higher number. A numbered line that asks something, with options right after the question mark, is a question however it's set, unless it gives an answer letter.
- Under "Solutions", text that repeats a question and its options is that question's solution if it has its number, and its first line is that question's or doesn't end in a question mark.
- A heading in the key is a Markdown heading or rule, or a title with "Section", "Part", "Set", "Batch" or "Code". "### Explanation" isn't one. Any other title, such as "Physics", counts as part of the solution above it, unless it's another section's.
- A line of the key that's numbered like the entry above it, and isn't indented, is an entry. If it can't be read, the paper is refused.
- In the key, a range with a colon and one letter, as in "1-3: C", is a key in blocks, and so is "1, 2, 3: CCC". "4-5 A" is question 4's answer.
- A quantity such as "5 A" in a solution in the key is never rewritten, unless it's the key's only entry for question 5, or the key is itself written like "4 C". If question 5's answer is A, that answer stays, and so do the solution's letters.
- If a solution may hold another question's, as in "1. (C)  2. (C)" or "2, 3. Option C fits", neither question moves. Nor does a question whose solution seems to hold a question that wasn't found, such as one after "OR".
- A paper is refused, with a line number, if its answers disagree, if it answers a question or names an answer that isn't there, if it seems to have a key or solutions under no known heading, or if a heading, or a remark in the key that's no part of a solution, may speak of an option. A title such as "Set B" doesn't.

### Sections
- A heading may have spaces around its hyphen, or a longer dash.
- An indented line right under a last option is part of that option, and no heading, unless the numbers start again after it. If the first question is in no section, any heading right under a last option may be that option's end, so that question stays.
- A numbered list with no options is a section's instructions if a blank line follows it, and then the numbers start again with no new heading, or carry on from the section before. At the top of the paper, such a list is a section if it's under a heading with the same word as the next one, unless that heading says "Instructions" or "Directions", or comes again, as in a list of contents.
- In a solution, a line such as "Part C: the anode" holds option C, unless the paper has such a section.
- With `--by-section`, or when the numbers start again, the text under a section's heading is never an answer or a solution. It covers the question just above only if the numbers go on rising there.
- Text names another section by its name ("Section B", "Sec. B"), by a word such as "previous" or "each" before "section" or "part", or by the first word of its title, with a capital ("Physics"). "Part (b)" names none.
- A solution that names only question numbers that its own section lacks covers them in every section. "The previous question" and "the next question" may be in another section.
- When the numbers start again, "Part A" in the key is an unknown heading if the paper has "Section A". An entry is also refused if it's under another section's title, such as "Physics" or "Section B Physics". So is a second entry for a question under one heading, if that key skips the next section. The message for an unknown or misplaced heading gives the entry's line and the heading's.

### Directions and passages
- Directions and passages are never rewritten, apart from a paragraph that's taken for a solution. If they name no questions, they cover those up to the next heading, and at the top of the paper, those above the last heading cover the whole paper. Directions without a list of codes also cover the question just above them.
- A paragraph with no heading doesn't end the directions above it, even if it opens like "Case study". Its letters are also unclear in the question above it. Several in a row are one text, which covers just the questions that it names only if its first paragraphs name some. Text above a question's answer is no such paragraph, and under a question with no options, every paragraph after the first is one.
- An example of filling in the sheet may follow a bullet, a label or a colon, and "darkened" and "shaded" count. Text that opens as a passage has no such examples. Under a heading that doesn't say "Section", "Part", "Directions" or "Instructions", one still holds its option in the question just above, since it may be that one's solution.
- In directions, a list of all the options, as in "four options (A), (B), (C) and (D)", holds nothing back. A lettered list of codes, as in "(a) if both are true", holds back every option, and the report gives the line of its first code.

### Numbers
- Descending numbers needn't stay in order. Ties count as ascending, and the rule applies when at least half the options are numbers.
- Numbers that can't be compared, such as "500 g" and "1 kg", are taken to be ascending. So are those whose wording may reverse them, such as "minus 3", "300 BC", "cos 60°", "20% loss", "2−" and "Carbon-12", times and dates, and words such as "twice" and "double".
- The "one" in "Butan-2-one" isn't a number. Nor are the digits in a file name or a web address, so `fig1.png` to `fig4.png` may be reordered.
- The wording around numerals is compared without its case, stops, commas, hyphens or a closing tag. It may have numerals of its own that don't vary, as in "I and II", "I and III". A numeral has to rise or tie through all the options that share its wording, so "I, II, IV, III" may move, as "1, 2, 4, 3" may.

### Options that depend on their place
- "All of the above", "Neither", "Cannot be determined" and the like stay where they are, even if that isn't last, and no option passes them. So do "None of the pairs is matched" and "All are metals", but not "None of the light escapes", since nothing in it points at the options. When in doubt, an option stays.
- Nothing in a question moves if an option singles out others by their position, as "All options except the last one" and "Only the first" do, or is like "Both the gases above" and doesn't have exactly two above it. Nor does anything if a letter is joined to a word or to other letters, as in "OptionC" and "options AB", or if a solution says "statement 3", "Hence (3)" or "the third graph is wrong" and the stem has no numbered list.
- A last option that ends with a tag such as "[NEET 2019]", "(2 marks)" or "Ans: C" stays last.
- A second list uses the first's labels only in their own case, and not in "option A" or "vitamin A". Labels that are run together, as in "DBCA" or "A2, B1", count if two options say nothing else. None counts if the second list is no longer than the first and they could all name its own options above them, or if words such as "questions 2 and 3", "Case study", "why" or "bonus" come between the lists. A first list that's too short to have the answer's letter can't be the options. A question that's held for this is counted by its last list.

### Letters that may name options
- Stems are never rewritten. An option that a stem cites, or names after a word such as "answer" or "mark", stays in place.
- If a question's text names another question, the letters in that text stay in place in both.
- A stem doesn't use a letter that's only a unit, as in "20 °C", or part of a word, or an "A" or "a" that might be the article. So "angle B" under "triangle ABC" keeps option B in place.
- The rule for letters after a noun judges each letter in "points A, B and D" alone. It also covers text between the options and the answer, and text under a heading that follows them.
- A letter in the labels' case is unclear, even if the stem uses it, after a word that isn't a known noun ("Salt C"), in brackets ("point (C)") or before a verdict ("Statement C is wrong").
- A letter that isn't in the labels' case is unclear, and not part of a formula, if it only touches quotes or its own brackets, as in "i.e.(c)".
- A letter that may start a term, as in "C-14", "C. V. Raman" and "C. tetani", is unclear, even after "option". So is one that more words follow in "the best choice is B cells".
- These are unclear too: a bare letter after "Fig." or the like, as in "Fig. C is correct", a `$C$` after "hence", the B in "vitamin C, and B fails", and an "A" that opens a sentence before a capital, a wide gap, or a word and then "the".
- A small "a" that reads like the article is unclear after "option" or in a list of letters, as in "b and a differ". Beside small labels, it's also unclear after a word such as "eliminate" or "only".
