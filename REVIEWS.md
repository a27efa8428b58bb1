# Reviews

## 2027-01-08, of 0921ac1

One small bug, and nothing that loses seeds or saved stars.

### What I tried

- The built page in Chromium, in real time, by mouse, emulated touch and keyboard. The ticket's eight cases hold, apart from a visit's first touch (below). I also tried two mouse buttons at once, and read the live audio of 60 presses, which all sounded.
- Enter, the space bar and shortcuts as the report shows, every status line at 18 sizes of screen, and a piano full of all three jars, which kept above 45 frames a second.
- Storage that's blocked, a saved chart that's cut short, and a browser with no audio.
- The rules, with 60 four-minute games of random pours, sweeps and keys across the five days. Seeds always added up, his cheeks emptied in time, no hammer struck under his full load, no chord counted without honey, and each day could still be finished.

Nobody listened to it, and I had no real phone or other browser.

### Bugs

1. **He can fall asleep at once, without his 12 seconds.** This is slight.
   - Input: on Monday, drop one seed on him in his bed, and wait until he has eaten it and dozed off. Click once, high above him, and press S 0.4 seconds later, while that seed is still falling and has woken him.
   - Right answer: he stays awake for 12 more seconds, since README.md says "He dozes off after 12 seconds with no seed to smell".
   - What it did: "Gerald is asleep" was back within 0.03 seconds of the sweep, in three tries of three. With the seed poured four hammers away, he stayed awake.

### For the owner to decide

- **A visit's first touch doesn't play as the ticket says.** The browser allows no sound until a finger is lifted, and README.md names only the lost first note. As the first touch, a quick slide over the top C, D and E sounded all three together, 0.56 seconds after the press, and that scored 1 of 5 on Tuesday. A slow slide, a key held for 0.8 seconds, and case 5 played nothing, though the keys went down. Is that acceptable, or should a phone ask for a tap first?
- **Keys can do Tuesday's job.** Five taps with three fingers lifted the latch with no honey. README.md has this as an open question.
- **Playing along can take her note.** Press her key up to 7 ticks (0.12 seconds) before she does, and only one note sounds, at your time. That's an open question too. Two presses of your own also share a note: they did at 52 ms apart, and didn't at 68 ms.
- **A tooltip can take a key's press.** At 667 by 375, rest the mouse on Honey without clicking, and move up to the letters on the keys. The tooltip covers them, and the first press plays nothing. It didn't happen by touch, or at 1024 by 600 or 1280 by 800.
- **Only one finger pours.** Put a second finger among the strings and lift the first: the pour stops, though a finger is still held there.
- **A pour outlasts the main button** if the right one is held too, until that's let go. A key does come up in that case.
