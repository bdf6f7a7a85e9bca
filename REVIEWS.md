# Reviews

## 2027-01-07, at 4933f31
Six bugs were found, all in reading the paper. Each saves a wrong paper, exits with 0 and gives no warning.

**What was tried**
- 3,000 random papers with `--set`, sections, "Both A and B", fixed questions and CRLF, against a separate model of the saved text and the limits. Every saved text and exit code was right. In 25, a setting was refused or a better key was missed. All 25 had section headings of the kind in the last item for the owner.
- About 60 wordings and layouts by hand, 20 kinds of question after the key, and 19 odd `--set` arguments.
- A paper cut short at every byte, a link, a pipe, a folder and four runs at once. All were fine. 20,000 questions take 2 s.

### Bugs, worst first
Each is run with `--max-run 1`, only so that a short paper needs a move.

**1. A later list is reordered in place of the question's options, and the key becomes wrong.**

    1. Which conducts?
    (A) Wood
    (B) Glass
    (C) Iron
    (D) Rubber

    Direction: Choose the right code.
    (a) The assertion alone is true
    (b) The reason alone is true
    (c) They are true
    (d) They are false

    2. Assertion: Ice floats. Reason: It is light.

    3. [fixed] Which floats?
    (A) Lead
    (B) Gold
    (C) Cork
    (D) Tin

    Answer Key
    1. C
    2. C
    3. C

- Right: question 1's key still names Iron, and the codes stay (rules 1, 6 and 9), or else the paper is refused.
- Seen: "Question 1: C -> D". Its options don't move, and the key says `1. D`, which is Rubber. Codes (c) and (d) are swapped, so question 2's answer is now wrong too.
- The same happens under "Directions:" with a title such as "Assertion and Reason" right above it, and under "For questions 2 and 3, use these codes:". It also happens with an unnumbered bonus question labelled (a) to (d), and with "Why the others fail:" and a list a) to d) above `Answer: C`.

The other bugs use this paper, with the change that each gives:

    1. Which conducts?
    (A) Wood
    (B) Glass
    (C) Iron
    (D) Rubber

    3. [fixed] Which floats?
    (A) Lead
    (B) Gold
    (C) Cork
    (D) Tin

    Answer Key
    1. C
    3. C

**2. Some questions after the key still aren't refused, and their key is rewritten.** Add this at the end:

    Test 2
    1. What is the mean of these numbers?
    2, 1, 1, 4
    (A) 1
    (B) 3
    (C) 2
    (D) 4

    Answer Key
    1. C

- Right: it's refused, with that question's line. The ticket asks that for any question with options after the key, and README.md doesn't list this among the misses.
- Seen: the second key's `1. C` changes along with the first key's, though Test 2's options don't move (rule 9).
- The same happens with each of these as Test 2's question:
  - `1. Which is a metal?` with bold labels, as in `**(A)** Neon`
  - `1. The metal is` with `(A) Neon (B) Sulphur (C) Zinc (D) Carbon` on the next line
  - `(1) Which of these`, wrapped before `is a metal?`
  - `1. Which is a metal? [1 mark]`, indented by two spaces
- With five such questions, Test 2's labels were sometimes swapped too, to read (C), (B), (A), (D).

**3. A question that borrows another's options is left with a wrong key.** Add `2. Which of the options in question 1 is transparent?` after question 1, and `2. B` to the key. Run with `--set 1=B`.

- Right: question 2's answer is still Glass (rules 1 and 2), so Glass stays at B or the key follows it.
- Seen: Glass moves to C, and the key still says `2. B`, which is now Iron. The report only says that question 2 isn't counted.

**4. Directions after an answer are rewritten as that question's solution.** Drop the key, and put `Answer: C` under each question. Between the two, as a paragraph, add `Direction: In the remaining questions, mark option D if none fits.` Run with `--set 1=D`.

- Right: it still says D. NOTES.md says that directions are never rewritten.
- Seen: "mark option C if none fits". The same happens to `Note: From here on, choose option D if none fits.`

**5. The A for "Assertion" is rewritten as an option.** Make question 1's stem `Assertion: Ice floats. Reason: It is dense.`, and its option C `The assertion alone is true`. Under the key's `1. C`, add `A is true but R is false.` Run with `--set 1=A`.

- Right: the sentence stays, since its A names no option (rule 6).
- Seen: "C is true but R is false."

**6. A solution's lettered steps are relabelled.** Use small letters throughout, and make both answers d. Under the key's `1. d`, add the lines `Steps:`, `(a) Find the mass.`, `(b) Find the volume.` and `(c) Divide one by the other.` Run with `--set 1=a`.

- Right: the steps stay (a), (b), (c), since they name no option (rule 6).
- Seen: they read (d), (b), (c).

### For the owner to decide
Each was tried. README.md or NOTES.md names the first four.

- **`--set` is refused on a balanced paper,** so a teacher can't choose a letter after a first run. This is the open question in NOTES.md.
- **An indented question with no question mark is missed after the key,** and its own key is rewritten, as in bug 2.
- **Some references go stale without warning:** "Statement C holds" when the stem has a point C, "A cut corners", "The third graph is linear", a stem's "Why is (C) right?", "For example, darken (C) in a tie", and a second key such as "Quick check: C C". "Its symbol is (A)." is wrongly rewritten. "Vice versa" moves, and so do "Class I, Type II, Class III".
- **A solution that repeats its question** keeps the old order with new labels, as in "(C) Wood, (B) Glass, (A) Iron". It's true, but looks like a misprint.
- **"Hence ©." goes stale.** Word turns "(c)" into "©" as it's typed, so pasted papers may have it. "Ⓒ", "Hence 3rd." and "The former two fail" go stale too.
- **Text at the end of the last option moves with it,** if it's like "NEET 2019" with no brackets, or "(1M)". So does a Markdown line break, `\` or `<br>`. If the last option has none and moves up, two options then display on one line.
- **The heading "Section C" holds option C** in the question above it, if the numbers run on and there's no `--by-section`. If that's the answer, the question can't be moved or set, and the message doesn't point to the heading.
