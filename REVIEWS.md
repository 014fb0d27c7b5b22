# Reviews

## 2027-01-09, after scanners were added (23570fb)
**No bug was found.**

### What was tried
- All four reports, against a model written in Python from README.md and NOTES.md, on 7,650 random
  lines of up to 25,000 bags. They had stops, stuck beams, ties, transfers, scanners, odd names, times
  near the limit, and reaches and tolerances from 0 to 1,000 km. The 7,000 small ones were also
  checked against a full table. Everything agreed.
- 12,000 events files with damaged bytes, through both the quick reader and the plain one, which
  agreed. By hand: odd numbers and headers, notes that look like rows, repeated rows, pipes, a link, a
  full disk, and the program's own output as its input.
- The month's log: reversed, grouped by sensor, with a dead sensor, with a speed logged every 2 s, on
  one core, and growing, cut short or replaced during the run. No run took over 3 s. Also a line of
  3,000 sensors.
- Not tried: a processor with other vector instructions than this one's.

### For the owner to decide
Each of these follows README.md and NOTES.md, but could mislead an engineer. The worst is first.
Unless it says otherwise, sensors A, B, C and D are 10 m apart, and belts run at 1 m/s.

1. **After a scanner, a shadow that holds several bags can be one `certain` bag.** Only a merge that
   the alignment finds outlasts a scanner, and only while the bag keeps its number. This bears on the
   open question in NOTES.md. Should any of these stay in doubt?
   - With sensors at 0, 2 and 12 m, `A,0,0.9 A,1.2,2.1 B,2,3.8 C,12,13.8` and `--scanner C`, two bags
     touch and never part. Bag 1 is `certain` at C, in a shadow of twice its length.
   - With `A,0,0.7 A,1,1.7 B,10.2,11.6 D,30.2,31.6` and `--scanner D`, two bags merge at B, and C
     misses them. At D they're one new, `certain` bag.
   - Three bags of 1.2 m that touch become one new bag, which is `certain` from the next scanner on.
2. **A missing restart with up to 100 events can make a section look faultless.** With `B,5,0` as the
   only change of speed, and 100 bags that pass A and B after it, the ranking has no faults and no
   passages, and there's no warning. Should a stop that never ends have a lower limit?
3. **A beam that's stuck for over 100 m can be a `certain` bag.** With
   `A,0,0.7 A,150,150.7 B,10,10.7 B,12,200 C,20,20.7` and `--scanner B`, bag 2 is `crowded`, since it
   may be in the 188 m shadow. Yet that shadow is `certain`. And `A,0,200 B,10,500` is a `certain`
   match, though it grew by 290 m. Should such a shadow always be in doubt?
4. **A slip raises no doubt, however far it is within the reach.** With `A,0,0.7 B,14.9,15.8`, a
   shadow that's 4.9 m late and 0.2 m longer is the same bag, `slipped` and `certain`. So are two bags
   of one length that change places. Should a long slip be a doubt?
5. **A divert that worked can be blamed twice.** With `A,0,0.3 A,0.5,1.2 B,10.5,11.2` and
   `divert,3,3.1`, the small bag is taken off. But a merge is the cheaper alignment, so the divert is
   `missed`, and the bag is shown going on down the line. Should a transfer sway the alignment?
6. **A file that's cut inside its last number is believed.** Speeds that end `B,6,1` in place of
   `B,6,1.5` leave that belt at the wrong speed for good. Should a last line with no ending be refused?
7. **Some input takes far more memory than the month's 34 MB.** `--reach 100` takes 1.5 GB for the
   month, and `--reach 1000` takes 3.5 GB. Half a million bags on a 3 m section, whose belt is logged
   as running for 1 ms in every 200 s, pass the test for a missing restart. The run then stops at
   once, out of memory, with exit code 102. Should that be refused as invalid?
