# Reviews

## 2027-01-09, after scanners were added (23570fb)
**No bug was found.**

### What was tried
- All four reports, against a model written in Python from README.md and NOTES.md, on 7,650 random
  lines of up to 25,000 bags. They had stops, stuck beams, ties, transfers, scanners, odd names, times
  near the limit, and reaches and tolerances from 0 to 1,000 km. The 7,000 small ones were also
  checked against a full table. Everything agreed.
- 12,000 events files with damaged bytes, through both the quick reader and the plain one, which
  agreed. By hand: odd numbers and headers, notes that look like rows, repeated rows, pipes, a link, a
  full disk, and the program's own output as its input.
- The month's log: reversed, grouped by sensor, with a dead sensor, with a speed logged every 2 s, on
  one core, and growing, cut short or replaced during the run. No run took over 3 s. Also a line of
  3,000 sensors.
- Not tried: a processor with other vector instructions than this one's.

### For the owner to decide
Each of these follows README.md and NOTES.md, but could mislead an engineer. The worst is first.
Unless it says otherwise, sensors A, B, C and D are 10 m apart, and belts run at 1 m/s.

1. **After a scanner, a shadow that holds several bags can be one `certain` bag.** Only a merge that
   the alignment finds outlasts a scanner, and only while the bag keeps its number. This bears on the
   open question in NOTES.md. Should any of these stay in doubt?
   - With sensors at 0, 2 and 12 m, `A,0,0.9 A,1.2,2.1 B,2,3.8 C,12,13.8` and `--scanner C`, two bags
     touch and never part. Bag 1 is `certain` at C, in a shadow of twice its length.
   - With `A,0,0.7 A,1,1.7 B,10.2,11.6 D,30.2,31.6` and `--scanner D`, two bags merge at B, and C
     misses them. At D they're one new, `certain` bag.
   - Three bags of 1.2 m that touch become one new bag, which is `certain` from the next scanner on.
2. **A missing restart with up to 100 events can make a section look faultless.** With `B,5,0` as the
   only change of speed, and 100 bags that pass A and B after it, the ranking has no faults and no
   passages, and there's no warning. Should a stop that never ends have a lower limit?
3. **A beam that's stuck for over 100 m can be a `certain` bag.** With
   `A,0,0.7 A,150,150.7 B,10,10.7 B,12,200 C,20,20.7` and `--scanner B`, bag 2 is `crowded`, since it
   may be in the 188 m shadow. Yet that shadow is `certain`. And `A,0,200 B,10,500` is a `certain`
   match, though it grew by 290 m. Should such a shadow always be in doubt?
4. **A slip raises no doubt, however far it is within the reach.** With `A,0,0.7 B,14.9,15.8`, a
   shadow that's 4.9 m late and 0.2 m longer is the same bag, `slipped` and `certain`. So are two bags
   of one length that change places. Should a long slip be a doubt?
5. **A divert that worked can be blamed twice.** With `A,0,0.3 A,0.5,1.2 B,10.5,11.2` and
   `divert,3,3.1`, the small bag is taken off. But a merge is the cheaper alignment, so the divert is
   `missed`, and the bag is shown going on down the line. Should a transfer sway the alignment?
6. **A file that's cut inside its last number is believed.** Speeds that end `B,6,1` in place of
   `B,6,1.5` leave that belt at the wrong speed for good. Should a last line with no ending be refused?
7. **Some input takes far more memory than the month's 34 MB.** `--reach 100` takes 1.5 GB for the
   month, and `--reach 1000` takes 3.5 GB. Half a million bags on a 3 m section, whose belt is logged
   as running for 1 ms in every 200 s, pass the test for a missing restart. The run then stops at
   once, out of memory, with exit code 102. Should that be refused as invalid?

## 2027-01-09, a second look at the same code (1859859)
**One bug was found.** It needs a short log. Unless it says otherwise, sensors A, B and C are 10 m
apart, and belts run at 1 m/s.

### Bug: a short log of a faultless line is all slips, and the wrong bags are `certain`
An engineer cuts 20 s out of the log, to look at one wrong sort. Totes of 0.7 m pass every 2 s, and
nothing goes wrong:

    printf 'sensor,position_m,speed_m_s\nA,0,1\nB,10,1\n' > sensors.csv
    (echo sensor,blocked_s,cleared_s; for t in $(seq 0 2 18); do
      echo A,$t,$t.7; echo B,$t,$t.7; done) > events.csv
    tmp/main sensors.csv events.csv

- **The right answer** is 0.00% faults in 5 passages. The five totes that pass A from 0 to 8 s reach
  B just when they're due, at just their length. The other five at each sensor would have passed the
  other one outside the log. NOTES.md says that such a bag is `already_on_belt` or `still_on_belt`,
  and "neither a fault nor a passage". The program gives that answer with `--reach 1`, and finds no
  faults in 30 s of the same traffic.
- **The program** prints 100.00% faults: 7 passages, all `slipped`, with a median lag of -4.000 m.
  In the journeys, bag 1 reaches B at 6 s, not 10 s, and is `certain`. That shadow is another tote's.
  There's no warning.
- It doesn't need equal bags. With random lengths and gaps, 169 of 1,000 faultless logs had such a
  `certain` slip when the log was 5 s longer than the trip through the section. That held for
  sections of 10, 30, 60 and 100 m. None did when it was 10 s longer.
- The printed alignment is the cheapest by README.md's costs. So here those costs and that rule in
  NOTES.md disagree, and whoever fixes this has to change one of them.

### What was tried
- A release, a build with `--no-avx512` and a development build, against each other, on 14,700 small
  random lines. The first two also on 200 lines of up to 90,000 bags. They had equal totes, coarse
  clocks, idle days and up to 60% faults. The four reports agreed with each other, and no run
  panicked. Moving the origins of time and position, and using the plain reader, changed nothing in
  the ranking, the entries or the transfers.
- The month's digests with the release and with `--no-avx512`, and part of it under valgrind, which
  has no AVX-512. Also the month with positions in feet, speeds per minute, and no speeds file.
- A year with a known answer: 216 million events in 7.2 GB. The ranking and every byte of the
  journeys were right, in 3 s and 30 s. Also from a pipe, into a slow reader, and with a bad last row.
- Faultless lines, cut to windows of 15 s to 10 minutes. By hand: CR endings, stray quotes, decimal
  commas, repeated columns and options, and a closed standard output.
- Not tried: a processor without AVX2, or one that isn't x86-64.

### For the owner to decide
These go on from the seven above. None breaks a written rule.

8. **A beam that's still blocked as a log is cut makes the bags on other belts vanish.** If a log is
   cut by `blocked_s`, its last `cleared_s` is still taken for its end.
   `C,0,0.7 A,1,1.7 A,3,3.7 A,5,5.7 C,6,6.7` has no faults. But if the last is a jam, `C,6,66`, all
   three bags are `vanished`, and A -> B has 100% faults. Even with no jam, 6 of 600 faultless logs of
   one or ten minutes had a vanished bag. Should the log end when its last event begins?
9. **A divert and a feed near each other can shift the bags between them.** Take
   `A,0,0.7 A,1.5,2.2 A,3,3.7 B,11.5,12.2 B,13,13.7 B,14.5,15.2`, with `divert,3,3.3` and
   `feed,7,11.8`. Bag 1 is taken off, the other two arrive on time, and a new one joins behind them.
   The program has three slips and two missed transfers, and bag 2 is `certain` in bag 3's shadow.
   README.md warns only of a feed into the diverted bag's own gap. This adds to the case for 5.
10. **A second `--speeds` silently replaces the first.** With `A,0,0.7 B,20,20.7 C,30,30.7` and the
    stop `B,2,0 B,12,1`, there are no faults. Add a second speeds file with no rows, and A -> B has
    100%. Someone with a file for each belt might do that, since `--scanner` can be repeated. Should
    it be refused?
11. **A belt that's logged as creeping is costly on a long section too.** README.md warns of one
    that's shorter than the reach. But with `S3,1800000600,0.001` as the month's only change of speed,
    its 25 m section takes 33 s and 9.2 GB, and there's no warning of a missing restart. See 7.
