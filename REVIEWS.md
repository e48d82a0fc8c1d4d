# Reviews

## 2027-01-09, at 40f53f1

I found no wrong answer, and one small bug that a teacher is unlikely to meet.

### What I tried
- A separate solver, in exact fractions, read 11,500 sheets (6,000 beginner, 4,000 intermediate and
  1,500 expert). It agreed with each key's answers, winner, working and count of lines that stay on.
- 150 second lessons, with kept puzzles and mixed levels, got the seeds or the refusal of a separate
  model. On 120 names files with no numbers, the list, pages and errors were byte for byte those of
  the program before this ticket (96014fd).
- About 60 odd names files: signs, other scripts' digits, 5,000 leading zeros, the ends of 64 bits,
  stray tabs and carriage returns, a pasted heading, UTF-16, and the program's own list piped back.
- Links, a folder in a file's place, a write cut short, full standard output, a kill while saving,
  and two runs at once. 60 experts took 35 s.
- Four pupils' sheets and keys by eye in Chromium, with markup, Hebrew and 40 letters in the names.

### Bug: two runs at once can leave one's sheets beside the other's keys
With `Ada` and `Ben` in names.txt, repeat this:

    gecko class --names names.txt --seed 100 --out set &
    gecko class --names names.txt --seed 200 --out set; wait
    grep -om1 'puzzle [0-9]*' set/*.html

- **Right answer:** both files are from one run, or a run reports a failure. NOTES.md's rule 9 says
  that a pupil's sheet, key and line in the marking list are all of one puzzle.
- **What it did:** in 4 of 100 tries, Ada had puzzle 100 in one file and 200 in the other. Both runs
  exited with 0 and gave no warning.
- **How likely:** the runs have to finish at almost the same moment, as a script's might. With 30
  pupils it didn't happen in 100 tries.

### For the owner to decide
These follow from gaps that README.md or NOTES.md names.

1. **An absent pupil can get the next lesson refused** (NOTES.md's question 1). In a class of 30
   beginners from seed 1, places 2 and 9 get puzzles 2 and 27, which have the same answers. If both
   keep them and someone between them is left out, the class is refused with exit code 2. In my
   model of 30 beginners, 1,000 times each, this share of second lessons was refused:

   | Pupils who keep a puzzle | Same seats | Two are absent | All change seats |
   |-|-|-|-|
   | 3 | 0% | 2% | 8% |
   | 5 | 0% | 6% | 27% |
   | 15 | 0% | 54% | 98% |

2. **A search can run for minutes and print nothing** (question 2). Take 13 experts, from seed 1.
   Places 1 to 6 keep 120, 613, 1106, 1395, 1007 and 1049, and places 8 to 13 keep 1297, 1295, 991,
   1193, 317 and 1051. Dealing place 7 took 243 s. I picked those numbers to be hard. In my model,
   2,000 ordinary second lessons of 30 experts never needed more than 213 seeds.
3. **A run that stops between its two files leaves new sheets beside old keys.** I saw this by
   killing it there, and also by making the replacement of keys.html fail, which exits with 1 but
   doesn't say that sheets.html has changed. Only the puzzle numbers in the headings show it.

## 2027-01-09, at 332fde5

I found no new bug. The code is as it was for the review above, so its bug and its three matters are
still open. I looked at the pictures, the command line, single pages, printing and a run of lessons.

### What I tried
- A separate checker read the pictures of 9,000 sheets and their keys (5,000 beginner, 3,000
  intermediate and 1,000 expert, half with seeds from all of 64 bits). The tank's labels, the noses,
  the wall cards, both routes in perspective and their dashes all matched the story. So did the choice
  of unfoldings, and their faces, scale, numbers and red parts. It caught six faults that I planted.
- Measured in Chromium, no words on those 18,000 pages overlapped each other or ran off the page. I
  looked at a few by eye, among them the narrowest wall and the shortest red part.
- About 45 command lines: odd seeds, repeated or misplaced options, empty paths, and the names file
  as `--out`. For a single page, I tried links, a named pipe, a write cut short, full or closed
  standard output, and two runs at once, 100 times. A private key stays private when it's replaced.
- A class of 30 printed one page for each pupil on A4 and on Letter. A single SVG prints on one page
  of A4, but takes two of Letter.
- The marking list in keys.html, selected in Chromium, is the same text as the printed one. Pasting
  back everyone's Name, Level and Puzzle made the same two files, byte for byte.
- 150 classes of 30 or 60 beginners had ten lessons each, in the same seats, with 15% to 80% keeping
  their puzzles. None was refused, no kept puzzle changed, no neighbors clashed, and the slowest
  lesson took 2 s.

### For the owner to decide
The program follows its rules in each of these, but a teacher could be caught out.

1. **If a paste turns tabs into spaces, a pupil loses their puzzle with no warning.** Some terminals
   and editors do that. With `--seed 100`, put `Ada`, `Ben` and `Cleo    intermediate    3` on three
   lines. The last is read as one name, and gets beginner puzzle 102, with exit code 0. Only the list
   and the name on the pages show it. The ticket says that such a file has to make the same class as
   before, so it can't be refused, but the program could warn of a name that ends in a level and a
   number.
2. **The rest of the class only gets new puzzles if `--seed` is above the last one dealt.** Neither
   README.md nor the help says so. Thirty beginners from seed 1 use seeds up to 105. I had places 5,
   13 and 21 keep theirs for the next lesson. With no `--seed`, each of the other 27 got their own old
   puzzle again. With `--seed 31`, 13 of them got a classmate's old one, and with `--seed 100`, two did.
3. **On about 3% of keys, the red part that's "off the glass" is only a dot on a corner.** It was
   under a pixel long on 253 of the 9,000. In intermediate puzzle 1258, the line leaves its faces for
   0.3 mm. The key is right, but the line seems to just touch the corner, which would count.
