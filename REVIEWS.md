# Reviews
Each review is as it was written. README.md's known mistakes say which of their bugs remain.

## 2027-01-07, at 4933f31
Six bugs were found, all in reading the paper. Each saves a wrong paper, exits with 0 and gives no warning.

**What was tried**
- 3,000 random papers with `--set`, sections, "Both A and B", fixed questions and CRLF, against a separate model of the saved text and the limits. Every saved text and exit code was right. In 25, a setting was refused or a better key was missed. All 25 had section headings of the kind in the last item for the owner.
- About 60 wordings and layouts by hand, 20 kinds of question after the key, and 19 odd `--set` arguments.
- A paper cut short at every byte, a link, a pipe, a folder and four runs at once. All were fine. 20,000 questions take 2 s.

### Bugs, worst first
Each is run with `--max-run 1`, only so that a short paper needs a move.

**1. A later list is reordered in place of the question's options, and the key becomes wrong.**

    1. Which conducts?
    (A) Wood
    (B) Glass
    (C) Iron
    (D) Rubber

    Direction: Choose the right code.
    (a) The assertion alone is true
    (b) The reason alone is true
    (c) They are true
    (d) They are false

    2. Assertion: Ice floats. Reason: It is light.

    3. [fixed] Which floats?
    (A) Lead
    (B) Gold
    (C) Cork
    (D) Tin

    Answer Key
    1. C
    2. C
    3. C

- Right: question 1's key still names Iron, and the codes stay (rules 1, 6 and 9), or else the paper is refused.
- Seen: "Question 1: C -> D". Its options don't move, and the key says `1. D`, which is Rubber. Codes (c) and (d) are swapped, so question 2's answer is now wrong too.
- The same happens under "Directions:" with a title such as "Assertion and Reason" right above it, and under "For questions 2 and 3, use these codes:". It also happens with an unnumbered bonus question labelled (a) to (d), and with "Why the others fail:" and a list a) to d) above `Answer: C`.

The other bugs use this paper, with the change that each gives:

    1. Which conducts?
    (A) Wood
    (B) Glass
    (C) Iron
    (D) Rubber

    3. [fixed] Which floats?
    (A) Lead
    (B) Gold
    (C) Cork
    (D) Tin

    Answer Key
    1. C
    3. C

**2. Some questions after the key still aren't refused, and their key is rewritten.** Add this at the end:

    Test 2
    1. What is the mean of these numbers?
    2, 1, 1, 4
    (A) 1
    (B) 3
    (C) 2
    (D) 4

    Answer Key
    1. C

- Right: it's refused, with that question's line. The ticket asks that for any question with options after the key, and README.md doesn't list this among the misses.
- Seen: the second key's `1. C` changes along with the first key's, though Test 2's options don't move (rule 9).
- The same happens with each of these as Test 2's question:
  - `1. Which is a metal?` with bold labels, as in `**(A)** Neon`
  - `1. The metal is` with `(A) Neon (B) Sulphur (C) Zinc (D) Carbon` on the next line
  - `(1) Which of these`, wrapped before `is a metal?`
  - `1. Which is a metal? [1 mark]`, indented by two spaces
- With five such questions, Test 2's labels were sometimes swapped too, to read (C), (B), (A), (D).

**3. A question that borrows another's options is left with a wrong key.** Add `2. Which of the options in question 1 is transparent?` after question 1, and `2. B` to the key. Run with `--set 1=B`.

- Right: question 2's answer is still Glass (rules 1 and 2), so Glass stays at B or the key follows it.
- Seen: Glass moves to C, and the key still says `2. B`, which is now Iron. The report only says that question 2 isn't counted.

**4. Directions after an answer are rewritten as that question's solution.** Drop the key, and put `Answer: C` under each question. Between the two, as a paragraph, add `Direction: In the remaining questions, mark option D if none fits.` Run with `--set 1=D`.

- Right: it still says D. NOTES.md says that directions are never rewritten.
- Seen: "mark option C if none fits". The same happens to `Note: From here on, choose option D if none fits.`

**5. The A for "Assertion" is rewritten as an option.** Make question 1's stem `Assertion: Ice floats. Reason: It is dense.`, and its option C `The assertion alone is true`. Under the key's `1. C`, add `A is true but R is false.` Run with `--set 1=A`.

- Right: the sentence stays, since its A names no option (rule 6).
- Seen: "C is true but R is false."

**6. A solution's lettered steps are relabelled.** Use small letters throughout, and make both answers d. Under the key's `1. d`, add the lines `Steps:`, `(a) Find the mass.`, `(b) Find the volume.` and `(c) Divide one by the other.` Run with `--set 1=a`.

- Right: the steps stay (a), (b), (c), since they name no option (rule 6).
- Seen: they read (d), (b), (c).

### For the owner to decide
Each was tried. README.md or NOTES.md names the first four.

- **`--set` is refused on a balanced paper,** so a teacher can't choose a letter after a first run. This is the open question in NOTES.md.
- **An indented question with no question mark is missed after the key,** and its own key is rewritten, as in bug 2.
- **Some references go stale without warning:** "Statement C holds" when the stem has a point C, "A cut corners", "The third graph is linear", a stem's "Why is (C) right?", "For example, darken (C) in a tie", and a second key such as "Quick check: C C". "Its symbol is (A)." is wrongly rewritten. "Vice versa" moves, and so do "Class I, Type II, Class III".
- **A solution that repeats its question** keeps the old order with new labels, as in "(C) Wood, (B) Glass, (A) Iron". It's true, but looks like a misprint.
- **"Hence ©." goes stale.** Word turns "(c)" into "©" as it's typed, so pasted papers may have it. "Ⓒ", "Hence 3rd." and "The former two fail" go stale too.
- **Text at the end of the last option moves with it,** if it's like "NEET 2019" with no brackets, or "(1M)". So does a Markdown line break, `\` or `<br>`. If the last option has none and moves up, two options then display on one line.
- **The heading "Section C" holds option C** in the question above it, if the numbers run on and there's no `--by-section`. If that's the answer, the question can't be moved or set, and the message doesn't point to the heading.

## 2027-01-07, second review, at a93f617
Ten more bugs were found, all in reading the paper. The first nine save a wrong paper and exit with 0. The last refuses a good one. The six above weren't tried again, and the code hasn't changed since.

**What was tried**
- About 250 papers by hand: pictures and links, passages and directions, ranges of questions, compact keys, citations, mistyped labels, ways to write numbers, and options like "None of the above".
- 600 random papers of 10 to 26 questions, with two to five options each, against an exact search. It balanced all 482 that could be balanced. The counts and moves in the report were right, a dry run agreed with the real one, and a second run changed nothing.
- A save that fails part way, an edit during a run, a long file name, and extreme limits. Nothing was lost.
- 300 sections, a key of 3,000 entries on one line, and 2.7 MB of embedded pictures. Each took under 2 s.

### Bugs, worst first
Each uses this paper, with the change that it gives. It's run with `--max-run 1 --set 2=A`, unless it says otherwise. The flags only force a known move in a short paper.

    1. [fixed] Which floats?
    (A) Lead
    (B) Gold
    (C) Cork
    (D) Tin

    2. Which conducts?
    (A) Wood
    (B) Glass
    (C) Iron
    (D) Rubber

    3. [fixed] Which is a gas?
    (A) Salt
    (B) Sand
    (C) Argon
    (D) Wax

    Answer Key
    1. C
    2. C
    3. C

**1. With pictures for options, the key changes and the options don't.** Make question 2's options `![](option-a.png)`, `![](option-b.png)`, `![](option-c.png)` and `![](option-d.png)`.

- Right: the key still names `option-c.png`, wherever that ends up (rules 1 and 9).
- Seen: "Question 2: C -> A". The options are byte for byte as they were, and the key says `2. A`, which is the wrong picture.
- With no flags, a paper of 12 such questions, all answered C, ended with 8 wrong answers.
- The same happens with `img/q2-opt-a.svg`, `choice-a.jpg` and `<img src="option-a.png">`, and with the plain options "Option A" to "Option D".
- In a solution, `https://example.org/option-c` and `![](why-option-c.png)` become `option-a`, which breaks the link and the picture (rule 6).

**2. A key in blocks, such as "1-5: C A B D C", is left with its old letters.** Replace the key with:

    Answer Key
    1-3: C C C

    Solutions
    1. (C) Cork is light.
    2. (C) Iron is a metal.
    3. (C) Argon is a gas.

- Right: the key follows the move, or the paper is refused (rule 1). README.md only admits to missing a key with no numbers and no heading.
- Seen: Iron moves to A and the solution says (A), but the key still says C, which is now Wood. The report only says that question 1 isn't counted.
- The same happens with `1-3: CCC`. With `CCC` under the heading, or `Answer Key: CCC`, the report says nothing at all.

**3. "Q.1 to Q.3" covers only the first and the last question.** Put `Directions (Q.1 to Q.3): Five friends A, B, C, D and E ran a race.` at the top. Make question 2 `Who won medals?`, with the options `Only the tallest`, `Only the oldest`, `Both A and B` and `Only the youngest`.

- Right: the answer is still friends A and B (rule 1). With `(Q1 to Q3)` or `(Q. 1-3)`, it is, since the setting is refused.
- Seen: the right option now reads "Both B and C".
- The same happens with `(Q.1-Q.3)`, `(Q 1 to Q 3)`, `for Question 1 to Question 3` and `for questions 1 through 3`.
- Under such a range, "Mark (D) if no change is needed" doesn't hold question 2's option D either.

**4. A passage or directions between two questions are ignored, unless they open with one of a few words.** Use bug 3's question 2. Above it, as a paragraph, put `Study the following. Five friends A, B, C, D and E ran a race.`

- Right: as in bug 3. README.md says that a passage's letters are unclear in the questions under it, and they are after "Read the following."
- Seen: the right option now reads "Both B and C".
- The same happens after `Case study`, `Direction (2-3):` and `Note:`.
- "Mark (D) if no change is needed" holds nothing below it after `Direction:`, `Note:` or `General Instructions:`. Unlike the first review's bugs 1 and 4, this changes the questions under the text, and not the text.

**5. A citation or a figure's label is rewritten as an option.** Use small letters throughout. Make question 2's options `Article 32`, `Article 21`, `Article 19 (1) (a)` and `Article 14`.

- Right: the right option still reads "Article 19 (1) (a)" (rules 1 and 6).
- Seen: it reads "Article 19 (1) (c)", which is another clause.
- In a solution, "The circuit is shown in Fig. (a)." becomes "Fig. (c).", and "eq. (a)" does likewise.
- With capital labels, the footer `All rights reserved. (C) 2027 Apex Classes`, under a last solution for question 2, becomes "(A) 2027".

**6. A result such as "Ans. 3" in the first solution gives the later solutions to question 3.** Add this at the end:

    Solutions
    1. Count the forces.
    Ans. 3
    2. Option C is a metal.
    3. Option C is a gas.

- Right: solution 2 says "Option A", or the paper is refused (rule 2).
- Seen: it still says "Option C", which is now Wood. The same happens with `Ans. 3 N` and `Answer 3`.
- Without question 3's `[fixed]`, and with `--set 2=A,3=B`, solution 2 says "Option B". It has followed question 3's move.

**7. Directions that name an option in other common words don't hold it.** Put `Directions: If no change is needed, mark your answer as (D).` at the top, and make question 2's last option `No change`. Run with `--set 2=D`.

- Right: "No change" stays at D, as it does after "mark (D)". README.md says that an option that directions name stays in place.
- Seen: it moves to C, and D is now Iron. A student who thinks that no change is needed follows the directions, and gets the mark.
- The same happens with "darken (D)", "(D) is the answer" and "give (D) as your answer".

**8. A mistyped label on a shared line moves with the option before it.** Set question 2's options as `(A) Wood  (B) Glass` and, on the next line, `(C) Iron  (d) Rubber`.

- Right: the question is held back, or its labels stay in order (rule 6).
- Seen: `(A) Iron  (d) Rubber  (B) Glass`, and then `(C) Wood`. The same happens with `D) Rubber`.

**9. Some options like "None of the above" leave last place.** Make question 2's last option `Not among the options`, and run with `--set 2=D`.

- Right: it stays last (rule 4). NOTES.md says so of "All of the above", "Cannot be determined" and the like.
- Seen: it moves to C. So do "Above all", "Non of these", "Cannot be ascertained" and "Inadequate data".

**10. A Markdown paper with an embedded picture is often refused.** Put `![logo](data:image/png;base64,iVBO/1C+xy/2C+AAAA)` at the top.

- Right: it's balanced, since the picture is no key.
- Seen: exit 2, with "line 1: this looks like an answer key".
- With random bytes for a picture, above 40 questions, 4 of 20 papers were refused at 100 KB and 17 of 20 at 500 KB. Some got "line 1: a question wouldn't read the same after its options moved. Mark it [fixed]", though line 1 is the picture.

### For the owner to decide
Each was tried. README.md names the first two in part.

- **A question on spotting the error loses its labels.** The stem `He (A) / along with us (B) / are going (C) / home now (D)` stays, while options that repeat those parts move. The key then says B, and the stem still marks the error as (C).
- **An indented line under the last option moves with it,** as "Marks: 2", "(Take g = 10)" or the question's figure does.
- **Some rising values aren't taken for ascending numbers:** "A quarter, A third, A half, The whole", "Tens, Hundreds, Thousands, Lakhs", "e, e², e³, e⁴", and losses in brackets, as in "₹(500), ₹(300), ₹100, ₹200".
- **With parts inside sections,** `--by-section` balances each part and ignores "Section A" and "Section B". The report then has two groups that are both called "Part I".
