Practice Paper 4: General Science

1. Which gas do plants take in for photosynthesis?
(A) Oxygen
(B) Nitrogen
(C) Carbon dioxide
(D) Hydrogen

2. A 12 V battery drives a 4 ohm resistor. What is the current?
(A) 1 A    (B) 2 A    (C) 3 A    (D) 4 A

3. Which of these is a vector?
(A) Mass
(B) Speed
(C) Velocity
(D) None of the above

4. Which of these conducts electricity?
(A) Copper
(B) Rubber
(C) Graphite
(D) Both A and C

5. [fixed] Which planet is third from the Sun?
(A) Mercury
(B) Venus
(C) Earth
(D) Mars

6. Scurvy is caused by a lack of
(A) Vitamin A
(B) Vitamin D
(C) Vitamin C
(D) Vitamin K

7. Which of these is a noble gas?
(A) Chlorine
(B) Ozone
(C) Argon
(D) Both A and B

8. Which organ makes insulin?
(A) Liver
(B) Kidney
(C) Pancreas
(D) Spleen

Answer Key
1. C   2. C   3. C   4. D
5. C   6. C   7. C   8. C

Solutions
1. Plants give off oxygen, so option A is wrong. The answer is (C).
2. I = V/R = 3 A.
3. A vector has a direction. Options A and B have none, so C is correct.
4. Both (A) and (C) have free electrons. Hence (D).
6. Vitamin C is needed to make collagen, so option C is right.
7. Only (C) has a full outer shell. This rules out A and B.
8. The islets of the pancreas make it. Option A stores glycogen instead.
