# Reviews

## 2027-01-08, of 0921ac1

One small bug, and nothing that loses seeds or saved stars.

### What I tried

- The built page in Chromium, in real time, by mouse, emulated touch and keyboard. The ticket's eight cases hold, apart from a visit's first touch (below). I also tried two mouse buttons at once, and read the live audio of 60 presses, which all sounded.
- Enter, the space bar and shortcuts as the report shows, every status line at 18 sizes of screen, and a piano full of all three jars, which kept above 45 frames a second.
- Storage that's blocked, a saved chart that's cut short, and a browser with no audio.
- The rules, with 60 four-minute games of random pours, sweeps and keys across the five days. Seeds always added up, his cheeks emptied in time, no hammer struck under his full load, no chord counted without honey, and each day could still be finished.

Nobody listened to it, and I had no real phone or other browser.

### Bugs

1. **He can fall asleep at once, without his 12 seconds.** This is slight.
   - Input: on Monday, drop one seed on him in his bed, and wait until he has eaten it and dozed off. Click once, high above him, and press S 0.4 seconds later, while that seed is still falling and has woken him.
   - Right answer: he stays awake for 12 more seconds, since README.md says "He dozes off after 12 seconds with no seed to smell".
   - What it did: "Gerald is asleep" was back within 0.03 seconds of the sweep, in three tries of three. With the seed poured four hammers away, he stayed awake.

### For the owner to decide

- **A visit's first touch doesn't play as the ticket says.** The browser allows no sound until a finger is lifted, and README.md names only the lost first note. As the first touch, a quick slide over the top C, D and E sounded all three together, 0.56 seconds after the press, and that scored 1 of 5 on Tuesday. A slow slide, a key held for 0.8 seconds, and case 5 played nothing, though the keys went down. Is that acceptable, or should a phone ask for a tap first?
- **Keys can do Tuesday's job.** Five taps with three fingers lifted the latch with no honey. README.md has this as an open question.
- **Playing along can take her note.** Press her key up to 7 ticks (0.12 seconds) before she does, and only one note sounds, at your time. That's an open question too. Two presses of your own also share a note: they did at 52 ms apart, and didn't at 68 ms.
- **A tooltip can take a key's press.** At 667 by 375, rest the mouse on Honey without clicking, and move up to the letters on the keys. The tooltip covers them, and the first press plays nothing. It didn't happen by touch, or at 1024 by 600 or 1280 by 800.
- **Only one finger pours.** Put a second finger among the strings and lift the first: the pour stops, though a finger is still held there.
- **A pour outlasts the main button** if the right one is held too, until that's let go. A key does come up in that case.

## 2027-01-08, a second look, of 5483b7a

Two more small bugs, and nothing that loses seeds or leaves him stuck. The code is as it was for the review above, so its findings stand.

### What I tried

- The built page in Chromium: the whole week by keyboard alone, from each report to the next day, and then a reload. Five reports in a row, closed in each way. Fingers held on the piano, the keys or a button as the report opens.
- The other mouse buttons, a pen, Caps Lock and other keyboard layouts, a phone turned in mid-pour, and frames at 30, 60 and 144 a second.
- The chart after quitting, after killing the browser, and after Back to an older visit. Memory stayed level over 100 changes of day.
- Large default type, forced colors and a window of 568 by 260. The live audio didn't clip with honey spread over every hammer.
- How often the status line changes, on the page and in 50 random games of up to five minutes, with no sweeping. In those he never dozed early, no run lasted over 2 seconds, and Friday's "Now for a pinch of chalk!" lifted the latch in 157 tries of 157.

Nobody listened to it. Touch and the pen were emulated, and I had no other browser or screen reader.

### Bugs

1. **Tuesday's advice flickers, and says to sweep up the honey that it asked for.**
   - Input: on Tuesday, choose Honey, and hold the mouse still above the middle marked hammer, the top D, for 6 seconds.
   - Right answer: a line that stays long enough to read, and that helps with the job. The week's ticket (c4c4e36) asks for that help, and this pour is enough to do the job.
   - What it did: after about 2 seconds, the line began to swap between "Spread honey over the marked hammers, and the ones just below them." and "Honey would spill off that heap. Sweep up first." It changed 41 to 51 times, in three tries of three, and settled just after I let go. Longer holds reached 15 changes a second, on each of the marked hammers. The only heap was the honey, and with no sweep the latch lifted about 20 seconds later each time. It hardly happens if the jar keeps moving.
2. **The sound can start with no pour and no key.** This is slight.
   - Input: in a new visit, click in the piano with the right or the middle button. Or press on the title, drag into the piano and let go.
   - Right answer: silence, since README.md says "The sound starts with your first pour or your first key".
   - What it did: Sound switched on and her tune played aloud, with 500 seeds still in the jar. After either click, the status line also gave the hint for keyboard players in place of its advice.

### For the owner to decide

- **The buttons ignore a second finger.** At 667 by 375, pour with one finger and tap Honey or Pause with another: nothing changes, and the seeds go on pouring. A second finger does work on the keys, so a player may expect it to here.
- **A crash can lose the newest stars.** I killed the browser 2 seconds after he got home, and Monday's two stars were gone when it reopened. They were kept when I killed it after 8, 20 or 70 seconds, or quit at once. README.md doesn't name this gap.
