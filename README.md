# Hamster in the School Piano

The school piano is plodding through its assembly tune, seen from inside as a mosaic, and Gerald the hamster is asleep at the bass end. Pour in seeds, honey and chalk, and lure him across the hammers to his cage. There are five assemblies, Monday to Friday. Each has six gold stars to earn, and he gets a school report at the end.

    stet run --watch       # serves it at http://127.0.0.1:8080
    stet test --scripts    # needs Node 22.15 or later, Chromium, and Python 3.10 or later
    stet prove

It's written in Stet, whose pages are experimental. It has been tried only in Chromium.

## How to play

Choose a jar (or press 1, 2 or 3), and press and hold in the piano to pour. Without a pointer, tab to the piano, move the jar with the arrow keys and hold the space bar. The status line says so when you tab there, and never for a click. The sound starts with your first pour or your first key, unless you've switched it off, and otherwise only with its own button or shortcut. S sweeps up, which puts the loose seeds back in their jar. P pauses, and M switches the sound.

You can tap a jar, Sweep up, Pause or Sound whatever other fingers are down, and it works once, as its shortcut does. A finger that slides off the button does nothing, even if it slides back. Start over, the days and the report's buttons take only a finger that's by itself.

- **Seeds** lure him from up to about seven hammers away, so pour a few at a time, just ahead of him. They're fresh for 10 seconds of play, even if a hammer flings them, and sneezed ones never are. Fresh ones are bright, and stale ones are gray. While he can smell a fresh seed, in front or behind, he passes the stale ones by. Otherwise he eats those. With 100 in his cheeks, he silences the notes that he sits on, and won't fit through his door.
- **Honey** oozes between hammers, which then strike together until it wears off. It holds him for a moment too.
- **Chalk** muffles the string above it. One sniff makes him sneeze his whole load toward the farther end, and the seeds trip the hammers that they land on. He then holds his breath for three seconds, so that chalk can't trap him.

He dozes off after 12 whole seconds with no seed to smell, even one that's in the air. Each landing leaves him awake and sulking, and starts that wait again.

### The keys

Press a white key, by mouse or finger, to play along with Mrs Plumley, who goes on at her own pace. It plays one note, and stays down until you let go. Slide along the keys to play each one that you come to. Several fingers can play at once, and one can play while another pours. A press on a black key counts for the white key beneath that spot. Without a pointer, tab to the piano and press Enter, which plays the key below the jar, or the nearest one if the jar is past the end.

A press that starts on the keys pours nothing and leaves the jar where it is, wherever it slides. One that starts anywhere else, even on the wood around them, pours and plays no key. Your keys work the same hammers as hers, so they fling, honey glues them, chalk muffles them and he can silence them. All your keys come up if you leave the tab or the report opens.

- Your notes count toward a job or a star, as hers do, so three fingers or a very quick slide can do Tuesday's job with no honey. Only "Glue a terrible chord" still needs honey.
- A key ends a pause, as a pour does.
- If you press a key whose hammer is already rising, you share that note with her. If it's at its string, your note follows as soon as it's free. Hers never waits, so yours stands in for it.

If the browser is slow to start the sound, your first note waits for it, for up to half a second. The keys that follow are just as late, so they strike in the order and at the spacing that you played them. They then catch up. A rest of a second or more is cut by up to half, which ends the lag, and if you play on without one, each gap is cut by up to an eighth once the sound has started. Starting over or choosing a day drops any keys that are still waiting.

### The days

Choose any day with its button, by pointer or with Tab and Enter. Choosing the same day starts it again. No day can be chosen while the report is open, so close it first, or use its third button. Each starts with a clean piano, 500 seeds and Gerald asleep. From Tuesday on, his door is latched until the day's job is done, so do the job first. It shows above the piano, with its progress, and blue arrows mark its hammers. Hammers are counted from the bass.

| Day and tune | The job | How to go about it |
|-|-|-|
| Monday, "Morning Has Broken" | None. | Lay a trail of seeds to his cage. |
| Tuesday, "Old MacDonald" | Make the top three hammers strike at the same moment, five times in all. | The tune never plays them, so spread honey over them and the hammers just below. |
| Wednesday, "Scarborough Fair" | Muffle 12 notes in a row. Notes that strike together each count if all are muffled, and one clear note puts the count back to 0. A note that he silences does neither. | Spread chalk to and fro along the whole piano. |
| Thursday, "Twinkle, Twinkle, Little Star" | Have him sit on the 15th hammer, with 100 seeds or more, for 5 seconds of play on end. | Feed him in his bed, and lead him to the marked hammer with fresh seeds. Keep chalk away from him until the latch lifts. |
| Friday, "Drunken Sailor" | Have him sneeze 100 seeds or more toward the bass, so that the seeds of that one sneeze land on at least 18 different hammers. | Feed him, and lead him to the marked hammers. Keep chalk away from him until he's there with his load, and then give him a pinch. |

On Thursday he sits on the 15th hammer whenever he'd silence it, which includes standing on a neighbor. Friday shows his latest sneeze, so any new one puts the count back to 0.

On Tuesday, the status line says to sweep up once a heap on a marked hammer is high enough to shed honey, and is mostly chalk or seeds. It says so until they've been down to half that height for 2 seconds. On Thursday and Friday, its warning about chalk outlasts the chalk by 2 seconds. Each ends at once if you sweep, or if no chalk or seed is left.

Sweeping keeps a job's progress, but seeds that are swept out of the air never land. While the door is latched he neither heads for it nor sticks in it, and follows seeds there as he does anywhere. Once the latch lifts it stays up for that game, though he still won't fit through with 100 in his cheeks. It doesn't wake him as it lifts, so if he has dozed off beside it, one seed gets him in.

### The report and the chart

His report opens three seconds after he gets home. It names the day, and gives a teacher's remark for each mark of zero. Except on Friday, a third button goes on to the next day. Its buttons look faded, and ignore clicks and taps, until it has been open for a whole second with no pointer down. Then they stay ready. Tab, Enter and Escape work at once.

Each day's button shows the most stars with which he has been home on that day, including any earned after "Keep pouring". The browser remembers that chart, and nothing else about your play. The page opens on the first day that he hasn't been home on, or on Monday if there's none. If the chart can't be read or saved, the game still plays, and keeps a chart for that visit.

No game is saved. A reload, choosing a day, Start over and "Let him escape again" each drop the piano and its stars without asking. The last two keep the day.

### Limits

- A browser may allow no sound until the first finger of a visit has been lifted, so notes may go unheard until then.
- If starting the sound freezes a slow phone, a browser that doesn't report each of a finger's moves may run two keys of that slide together.
- Only one finger pours at a time, and lifting it ends the pour.
- With a second mouse button held, a pour lasts until both are let go.
- In a very short window, a button's tooltip can cover some keys.
- The line about stale seeds can blink as a seed passes in and out of his range, or as the loose ones pass 60.
- If the browser crashes within a few seconds of your earning stars, they may be lost.

## The rules that it keeps

These hold on every day. "Whatever you do" means any pouring, sweeping and playing of keys. A tick is a sixtieth of a second of play, and a frame is one drawing of the picture. "The list" is the game's list of the fingers that came down on the keys, where the mouse and Enter count as fingers too.

"Never stuck for good" means that nothing holds him for long, and that you can do the day's job and lure him home. He needn't get home by himself, and he may be flung any number of times in a row. Endless chalk can keep him from home, and from Thursday's and Friday's jobs.

| Rule | Proved | Only tested |
|-|-|-|
| Every note comes from a hammer that you can see striking. | Each hammer that strikes makes one note, and is still against its string when that frame ends, however slow the screen is. The speaker is told to play no other note. | That the canvas shows just those hammers striking, even in front of his fullest cheeks, the jar or the honey. A hammer has no outline, so against his cheeks it's the core and the shank that show. That no note starts while the report covers them, though earlier ones ring on. That the picture comes back after the browser resets its graphics, and no note starts while it's gone. That the real speaker sounds each of the 24 keys at its own pitch, that notes die away, and that it's otherwise silent. |
| Seeds are never lost. | The seeds in the jar, the piano, his cheeks and his bowl always add up to 500. Sweeping puts back in the jar all that aren't in his cheeks or his bowl. | That the page shows those figures, and that seeds in the air come down. |
| Each seed that goes into his cheeks comes out again. | Whatever you do, his cheeks are empty again within 90 seconds of play. | That he eats, that he notices chalk near him, that without chalk the piano's own dust makes him sneeze at 90 seconds, and that a sneeze plays a run. |
| He's never hurt or stuck for good. | Whatever you do, he's free of a flight, the honey or the doorway within 3.5 seconds of play, though a new mishap may follow at once. However he gets out of the honey, it can't catch him again until he has been free for 6 seconds in all. Nothing tickles his nose in under 3 seconds after a sneeze. He never passes either end of the piano. The rules have no such thing as injury. | That he can be lured home, with or without sweeping, after random mischief or with all 500 seeds in his cheeks. That he gets home unswept if the whole jar was poured out of his reach. That in a piano that's kept full of honey and chalk he goes on walking, and gets home if you stop topping it up, or if you sweep between top-ups once Thursday's or Friday's job is done. That he stays on top of a heap. |
| While he can smell a fresh seed, he never goes after a stale one. | While he can smell one, he chooses a place that has a fresh seed, even as a hammer flings him, and he eats no stale one. The place that he chooses is within about seven hammers. He never walks away from it, except near an unlatched door. | Which seeds are fresh: that they last 10 seconds through flings and pauses, that sneezed ones lie stale, and that the two look different. Which of several he chooses, that a fling is aimed at it (a flight that has begun keeps its course), that he gets there, and that he goes back to the stale ones. |
| He's never asleep within 12 seconds of a landing. | Whatever you do, each landing leaves him on his feet with a sulk begun, and he isn't asleep in under 12 seconds of play. | That all of the sulk shows if nothing else befalls him, and that he dozes off after the 12 seconds. |
| He never dozes off within 12 seconds of play of smelling a seed. | He smells any seed within about seven hammers, lying or in the air, unless it's flying from his sneeze. Whatever he was doing then, and whatever you do, he isn't asleep in under 12 seconds of play. | That he dozes off after the 12 seconds. |
| He never gets through a latched door, and the latch lifts only when that day's job is done. | While it's latched, he's neither home nor stuck in the door. Whatever you do, the latch lifts when the job in the table of days is done, never sooner, and then stays up. Friday counts the sneezed seeds that have landed since his last sneeze. | Which notes are muffled, which way a sneeze goes and where its seeds fly, and that they're all down before he can sneeze again. That he doesn't head for a latched door. That the page shows the job, its progress, the marks and the padlock. |
| Whatever you've poured or swept, the day can still be finished without starting over. | Nothing. | That a scripted player finishes each day, with or without sweeping, after random mischief, a flood, or with every seed in his cheeks or out of his reach. That Friday can be tried again after each way of failing it. |
| A day's stars on the chart never go down, and only play on that day raises them. | Recording a game changes only its own day, only if he's home, and to the better of the two scores. Merging two charts keeps the better of each day. The game saves only when it records a score. | The count of a game's stars. That the page records and merges when it should, and shows the result: after a reload, with two tabs, with rubbish saved, and with storage full. If two tabs save within a few milliseconds, the browser may lose one's stars until that tab next saves. |
| Earning a star never moves the rest of the page, or brings up a scrollbar. | Nothing. | All of it, for each star, in 23 sizes of window, scrolled or not. That includes the figure that goes on the day's button, and the report's opening. That the star still spins, and shows whole as far as the window's edge. That a short window still scrolls to the stars. |
| Advice never urges chalk while he needs his load, or sends him to a latched door. | While the door is latched, the status line never says "cage", "door" or "ahead of him". Until the latch lifts, it doesn't say "chalk" on Thursday, or on Friday unless he has 100 seeds and is on or just short of the marks. | That following it gets each job done and him home. |
| The status line never flickers over a heap, and never tells you to sweep up for honey alone. | Unless the seed jar is empty, it asks for a sweep only while the game has a warning of a heap or of chalk. Whatever you do, there's no warning while the piano has no chalk or seeds in it. A warning of a heap lasts at least 2 seconds of play, unless they're all gone. A heap with no honey in it that's high enough to shed honey from a marked hammer always brings one. | That the line shows each warning, and holds steady over pours and flings. Which heaps count if they have honey in them, and that a warning ends. The line about stale seeds isn't held, as Limits says. |
| Only a pour, a key, or the Sound button or its shortcut starts the sound. | No code switches it on but that of a pour, a key, and the buttons under the piano and their shortcuts. | That Sound is the only one of those buttons to do so. That no other click or drag pours or plays, or brings up the keyboard players' hint. |
| A tap on a jar, Sweep up, Pause or Sound works just once, whatever other fingers are down. | Nothing. | All of it, and that a second finger can't start over or change the day. |
| Clicks or taps that run on into the report never close it or start a new game. | Nothing. | All of it, with a mouse and with fingers. |
| A press on the keys never pours, and a pour never presses a key. | A press by mouse or finger starts a pour only if it's off the keys, and presses only the key that it's on. A move never starts a pour. A finger that isn't on the list slides onto no key. | Where the keys are, that a pouring finger is never on the list, and that Enter pours nothing. That the jar stays put while other fingers play. |
| A key that you've pressed comes up when you let go, wherever that is. | You hold a key down only while the list has a finger on it. Lifting a finger takes it off the list, and nothing that one finger does moves another. | That a key comes up when you slide off the keyboard. That the page hears each way of letting go: outside the piano, in another tab, in a pause, with a second button held, or by losing the focus. That the key is drawn down and then up. |
| A key that you press plays one note, straight away, unless your first notes are waiting for the sound or catching up. | Once a press reaches the piano, its hammer strikes within 0.15 seconds of play, unless he silences it. That strike may be shared with her, or with another press of yours. A slide presses the key that it ends on, unless it was on that one already. | That a press strikes just once, however long it's held. How long your first notes wait for the sound to start. The keys that a quick slide passes over, and which key Enter plays. |
| Waiting for the sound never makes a chord of keys that you played one after another. | Waiting keys are passed on in order, with none lost or doubled, and those of one frame were all played on the same tick. A gap of under a second is cut by no more than an eighth, and not at all while the sound is starting. A second's rest makes up for half a second's wait. | That the page tells when each key was played, even if starting the sound freezes it, and presses all that are passed on. That the hammers then strike at that spacing, to the nearest frame. |
| If you leave the keys alone, every day plays as it did before you could play them, except that a smell may keep him up longer. | She keeps her pace whatever you press, unless a sneeze's run has stopped her. The code that works the hammers for your keys does nothing if you've pressed none. | That a minute of mischief on each day gives the very notes and marks that were recorded before. That she loses no note to the keys that she doesn't use. |
| Hammers fling what's on them, unless he's too heavy. | A hammer that strikes is cleared of its tiles, and flings him if he sits on it. None strikes while he sits on it with 100 seeds or more, and nothing else stops one on its way up. Each key that she presses starts its hammer, unless he's silencing it or it's already rising or at its string. Unless he's in the air or at home, he sits on the hammer under his middle. He never sits on one that's much more than a hammer's width from there. | That the tune presses the right keys, that he sits on that hammer's neighbors and no others, and how high things go. |
| Honey makes chords, and chalk muffles. | Starting a hammer starts all those that are glued to it, and no others. One that's already rising or at its string just carries on. | That honey finds the gaps, and which hammers that glues together. That your own chords earn no star without it. All of the muffling, down to a chalked note coming out of the real speaker quieter, shorter and duller. |

### Where the proofs stop

- The proofs are about the simulation, and what the speaker is told to play. The picture and the sound are only tested.
- What's proved of slides and lifts is about the list of fingers. That the page keeps it up to date, and passes each press on to the piano just once, is only tested.
- The proofs count time in ticks, and a frame is proved to run every tick that it's given. That the page gives it 60 a second is only tested. Play stops while the page is paused or hidden, and runs slow below 15 frames a second.
- The proofs don't rule out a panic, which would freeze the piano. Sums and indexes that aren't proved safe, such as the report's counts and the sharing of a sneeze among the keys, are checked at run time.

test/speaker.py plays the built page with a recorder in place of its AudioContext. So no test covers a browser's permission to start the sound, or a real loudspeaker, and nobody has yet listened to it, or checked the tunes by ear. They're simplified to one note a beat. test/graphics_reset.py crashes Chromium's GPU process once, and simulates the other ways of losing a canvas. test/report_fit.py writes three-digit marks, the remarks for zeros and the longest day's name into a real report, and checks that it all shows at over a hundred sizes of screen, from 568 by 320 up, held either way. test/holds_still.py measures every word and button in each frame of a star's spin, in a few windows. test/any_window.py does so in many more, on copies of the page from before and after each star. test/progress_bar.py reads the job's bar from screenshots, and test/mouse_buttons.py drags with each button, and lets go of a key in the ways that send no pointerup.

## The code

- site/src/rules/ is the simulation, with no vars or views. Start at piano.stet, which has the claims about a frame and a tick. promises.stet has those about a stretch of play, and latch.stet those about the jobs in job.stet. hand.stet has the player's fingers on the keys, backlog.stet the keys that wait for the sound, and warnings.stet what there is to sweep up.
- site/src/picture/ draws it. mosaic.stet lays the tiles, and scene.stet puts the picture together.
- site/src/ has the page's state, its controls, its saved chart and its sound. saved/ records the chart's layout.
- test/ has the scripts that measure the sound, the report, the progress bar and what moves with a star, hold the mouse's buttons, and reset the graphics.

The page uses Stet's look, icons, shortcuts, tooltips and dialog. The arrow keys, the space bar and Enter have their own handlers, since shortcuts doesn't report when a key is let go. The days are plain buttons and not widgets/tabs, whose arrow keys would drop a game just by passing over a day.
