#!/bin/sh
# Tries the built program, $PROGRAM, on real files. It runs in an empty folder.
set -eu

expect_exit() {
  expected_code=$1
  shift
  code=0
  "$@" > out 2> err || code=$?
  if [ "$code" != "$expected_code" ]; then
    echo "$*: expected exit code $expected_code, but got $code: $(cat out err)"
    exit 1
  fi
}

# Prints a paper of this many questions, all answered C. Every tenth has ascending numbers.
paper() {
  awk -v count="$1" 'BEGIN {
    for (n = 1; n <= count; n++) {
      printf "%d. Which is it?\n", n
      if (n % 10 == 0) print "(A) 1 m  (B) 2 m  (C) 3 m  (D) 4 m\n"
      else print "(A) red\n(B) green\n(C) blue\n(D) Both A and B\n"
    }
    print "Answer Key"
    for (n = 1; n <= count; n++) printf "%d. C\n", n
    print "Solutions"
    for (n = 1; n <= count; n++) printf "%d. A prism shows that option C is right.\n", n
  }'
}

# A link is followed, and the paper keeps its permissions.
paper 20 > paper.txt
chmod 640 paper.txt
ln -s paper.txt link.txt
expect_exit 0 "$PROGRAM" link.txt
grep -q 'now within the limits' out
[ -L link.txt ]
ls -l paper.txt | grep -q '^-rw-r-----'

# A balanced paper is the very same file afterward, and keeps its time.
touch -t 202001010000 paper.txt
before=$(ls -li paper.txt)
expect_exit 0 "$PROGRAM" paper.txt
[ "$(ls -li paper.txt)" = "$before" ]

expect_exit 2 "$PROGRAM" missing.txt
[ ! -e missing.txt ]

# This is a hundred times the size of a real paper.
paper 20000 > large.txt
expect_exit 0 "$PROGRAM" large.txt
[ "$(grep -c '^[0-9]*\. C$' large.txt)" = 5001 ]
[ "$(grep -c 'option C is right' large.txt)" = 5001 ]

# The same paper with every tenth question set to A.
paper 20000 > set.txt
expect_exit 0 "$PROGRAM" --set "$(seq -s, -f '%g=A' 1 10 20000)" set.txt
[ "$(grep -c '^[0-9]*1\. A$' set.txt)" = 2000 ]
[ "$(grep -c '^[0-9]*1\. A prism shows that option A is right' set.txt)" = 2000 ]
[ "$(grep -c '^[0-9]*\. C$' set.txt)" = 5001 ]

# The same paper with its solutions in the key, in each of the three ways.
paper 20000 | sed '/^Answer Key$/q' > explained.txt
awk 'BEGIN {
  split("C\n|(C) |C - ", ways, "|")
  for (n = 1; n <= 20000; n++) printf "%d. %sA prism shows that option C is right.\n", n, ways[n % 3 + 1]
}' >> explained.txt
expect_exit 0 "$PROGRAM" explained.txt
[ "$(grep -cE '^[0-9]+\. \(?C' explained.txt)" = 5001 ]
[ "$(grep -c 'option C is right' explained.txt)" = 5001 ]

# The same paper with a paragraph under each question, which covers all the later ones.
paper 20000 | awk '{ print } /^\(D\)/ { print "\nMark (D) in a tie.\n" }' > noted.txt
expect_exit 1 "$PROGRAM" noted.txt
grep -q '^After: .* D 0;' out
[ "$(grep -c '^Mark (D) in a tie' noted.txt)" = 18000 ]

# As many questions in 500 sections, which each number from 1.
paper 40 | awk '
  /^(Answer Key|Solutions)$/ { titles[++piece] = $0 "\n"; next }
  { pieces[piece + 0] = pieces[piece + 0] $0 "\n" }
  END {
    for (piece = 0; piece < 3; piece++) {
      printf "%s", titles[piece]
      for (n = 1; n <= 500; n++) printf "Section %d\n%s", n, pieces[piece]
    }
  }' > sections.txt
cp sections.txt whole.txt
expect_exit 0 "$PROGRAM" whole.txt
[ "$(grep -c '^[0-9]*\. C$' whole.txt)" = 5001 ]
expect_exit 0 "$PROGRAM" --by-section sections.txt
[ "$(grep -c '^After: .* C 11,' out)" = 500 ]
[ "$(grep -c '^[0-9]*\. C$' sections.txt)" = 5500 ]
[ "$(grep -c 'option C is right' sections.txt)" = 5500 ]
