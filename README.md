# Hamster in the School Piano

This is a game that you play in a web browser. Mrs Plumley is plodding through the assembly tune, and Gerald the hamster is asleep inside her piano. You pour in seeds, honey and chalk, and lure him across the hammers to his cage. There are five assemblies, Monday to Friday. Each has six gold stars to earn, and ends with his school report.

It's written in Stet, whose pages are experimental, and it has been tried only in Chromium.

## Your first game

You need Stet, and Node 22.15 or later. Run this in the project's folder:

    stet run

1. Open http://127.0.0.1:8080. It's Monday, Seeds is chosen, and Gerald is asleep on the left.
2. Press and hold among the strings, just to the right of him. Seeds pour out, and the sound starts.
3. Drag steadily to his cage on the right, taking about three seconds, and let go.
4. Watch him eat his way along the trail. The hammers will fling him, but he's home in about 20 seconds, and then his report opens.

If he stops, pour a few more seeds just ahead of him. The status line above the piano says what to try next.

## What you can rely on

The game's main rules are proved, which means that they hold whatever you pour, sweep or play. Every note comes from a hammer that strikes, no seed is ever lost, his cheeks always empty again, and no mishap holds him for long. His door is unlatched only when the day's job is done.

The picture, the sound and the page's layout are only tested, and so is the rule that you can always finish the day. [The rules that it keeps](#the-rules-that-it-keeps) says exactly which is which. These commands check it all:

    stet prove
    stet test --scripts    # also needs Chromium, and Python 3.10 or later

## How to play

Choose a jar, or press 1, 2 or 3. Then press and hold in the piano to pour.

- **Seeds** lure him from up to about seven hammers away. They're bright and fresh for 10 seconds of play, and then gray and stale. He prefers fresh ones, in front or behind, and otherwise eats the stale. With 100 in his cheeks, he silences the notes that he sits on, and won't fit through his door.
- **Honey** oozes between hammers, which then strike together until it wears off. It holds him for a moment too.
- **Chalk** muffles the string above it. One sniff makes him sneeze his whole load toward the farther end, and the seeds trip the hammers that they land on.

Press a white key to play along. It plays one note, and stays down until you let go. Slide along the keys to play each one that you come to. Your keys work the same hammers as hers, so they fling, honey glues them, chalk muffles them and he can silence them.

S sweeps up, which puts the loose seeds back in their jar. P pauses, and a pour or a key ends the pause. M switches the sound.

To play without a pointer, tab to the piano, where the status line gives a hint. The arrow keys move the jar, the space bar pours, and Enter plays the key nearest the jar.

### The days

Choose any day with its button, by pointer or with Tab and Enter. It starts with a clean piano, 500 seeds and Gerald asleep. From Tuesday on, his door is latched until the day's job is done. The job and its progress show above the piano, and blue arrows mark its hammers, which are counted from the bass.

| Day and tune | The job | How to go about it |
|-|-|-|
| Monday, "Morning Has Broken" | There is none. | Lay a trail of seeds to his cage. |
| Tuesday, "Old MacDonald" | Make the top three hammers strike at the same moment, five times in all. | The tune never plays them, so spread honey over them and the hammers just below. |
| Wednesday, "Scarborough Fair" | Muffle 12 notes in a row. | Spread chalk to and fro along the whole piano. |
| Thursday, "Twinkle, Twinkle, Little Star" | Have him sit on the 15th hammer, with 100 seeds or more, for 5 seconds of play on end. | Feed him in his bed, and lead him there with fresh seeds. Keep chalk away until the latch lifts. |
| Friday, "Drunken Sailor" | Have him sneeze 100 seeds or more toward the bass, so that one sneeze lands on at least 18 different hammers. | Feed him, and lead him to the marked hammers. Only then give him a pinch of chalk. |

His report opens three seconds after he gets home. It names the day, gives a teacher's remark for each mark of zero, and offers the next day unless it's Friday. Each day's button shows the most stars with which he has been home on that day. The browser remembers that chart, and nothing else about your play.

## The fine print

- Several fingers can play at once, and one can play while another pours. A press on a black key counts for the white key beneath that spot.
- If you press a key whose hammer is already rising, you share that note with her. If it's at its string, your note follows as soon as it's free. Hers never waits, so yours stands in for it.
- Your notes count toward a job or a star, so three fingers or a very quick slide can do Tuesday's job. Only "Glue a terrible chord" needs honey.
- On Wednesday, notes that strike together each count if all are muffled, and one clear note puts the count back to 0. A note that he silences does neither.
- On Thursday, he sits on the 15th hammer whenever he'd silence it, even from a neighbor. On Friday, any new sneeze puts the count back to 0.
- Sweeping keeps a job's progress, but seeds that are swept out of the air never land.
- The latch doesn't wake him as it lifts, so if he has dozed off beside it, one seed gets him in.
- No day's button works while the report is open. Stars that you earn after "Keep pouring" go on the chart too.
- No game is saved. A reload, or choosing any day, drops the piano, its stars and any keys that are waiting for the sound, without asking. So do Start over and "Let him escape again", which keep the day.
- The page opens on the first day that he hasn't been home on, or else on Monday. If the chart can't be read or saved, the game still plays, and keeps a chart for that visit.

### Limits

- A browser may allow no sound until the first finger of a visit has been lifted, so notes may go unheard until then.
- If starting the sound freezes a slow phone, a browser that doesn't report each of a finger's moves may run two keys of that slide together.
- Only one finger pours at a time, and lifting it ends the pour.
- With a second mouse button held, a pour lasts until both are let go.
- Play stops while the page is hidden, and runs slow below 15 frames a second.
- In a very short window, a button's tooltip can cover some keys.
- The line about stale seeds can blink as a seed passes in and out of his range, or as the loose ones pass 60.
- If the browser crashes within a few seconds of your earning stars, they may be lost. If two tabs save within a few milliseconds, one's stars may be lost until it next saves.

## The rules that it keeps

These hold on every day. Whatever isn't listed as proved is only tested. The proofs count seconds of play, each of which is 60 ticks, and a frame is one drawing of the picture.

### The piano

**Every note comes from a hammer that you can see striking.**

- *Proved:* Each hammer that strikes makes one note, and is still against its string when that frame ends, however slow the screen is. The speaker is told to play no other note.
- *Tested:* Just those hammers are drawn striking, even in front of the jar, the honey or his fullest cheeks, where only their cores and shanks show. No note starts while the report is open, though earlier ones ring on, or until the picture is back after a graphics reset. Each of the 24 keys sounds at its own pitch and dies away, and nothing else sounds.

**Hammers fling what's on them, unless he's too heavy.**

- *Proved:* Each key that she presses starts its hammer, unless that's rising, at its string or silenced. A hammer that strikes is cleared of its tiles, and flings him if he sits on it. None strikes while he sits on it with 100 seeds or more, and nothing else stops one on its way up. Unless he's in the air or at home, he sits on the hammer under his middle, and never on one much over a hammer's width away.
- *Tested:* The tune is right, he sits on that hammer's neighbors and no others, and things fly as high as they should.

**Honey makes chords, and chalk muffles.**

- *Proved:* Starting a hammer starts all those that are glued to it, and no others. One that's already rising or at its string carries on.
- *Tested:* Honey glues the right hammers. A chalked note is quieter, shorter and duller.

**Seeds are never lost, and each one that goes into his cheeks comes out again.**

- *Proved:* The seeds in the jar, the piano, his cheeks and his bowl add up to 500. Sweeping returns all that aren't in his cheeks or his bowl. His cheeks are empty again within 90 seconds.
- *Tested:* The page shows those figures, and seeds in the air come down. He eats, he notices chalk, and his sneeze plays a run. Without chalk, the piano's own dust makes him sneeze at 90 seconds.

### Gerald

**He's never hurt or stuck for good, so you can always finish the day without starting over.** He needn't get home by himself, and may be flung any number of times in a row. Endless chalk can keep him from home, and from Thursday's and Friday's jobs.

- *Proved:* He's free of a flight, the honey or the doorway within 3.5 seconds, though a new mishap may follow at once. Honey can't catch him again until he has been free for 6 seconds in all. He holds his breath after a sneeze, so nothing tickles his nose in under 3 seconds. He never passes either end of the piano, and the rules have no such thing as injury.
- *Tested:* A scripted player finishes each day, with or without sweeping, after random mischief, a flood of honey and chalk, a failed Friday, or with every seed in his cheeks or out of his reach. In an endless flood he keeps walking, and gets home if you sweep between top-ups once Thursday's or Friday's job is done. He stays on top of a heap.

**While he can smell a fresh seed, he never goes after a stale one.**

- *Proved:* He then chooses a place within about seven hammers that has a fresh seed, even as he's flung, and eats no stale one. He never walks away from it, except near an unlatched door.
- *Tested:* Seeds stay fresh for 10 seconds through flings and pauses, and sneezed ones are never fresh. He gets to his choice, and goes back to the stale ones afterward. A fling is aimed at it, though a flight that has begun keeps its course.

**He dozes off after 12 whole seconds with no landing and no seed to smell.**

- *Proved:* He's never asleep in under 12 seconds after either. He smells any seed within about seven hammers, lying or in the air, unless it's flying from his sneeze. Each landing leaves him on his feet with a sulk begun.
- *Tested:* He does doze off then, and all of the sulk shows if nothing else befalls him.

### The jobs and the stars

**He never gets through a latched door, and the latch lifts only when the day's job is done.**

- *Proved:* While it's latched, he's neither home nor stuck in the door. It lifts just when the job is done, and stays up for that game. Friday counts the sneezed seeds that have landed since his last sneeze.
- *Tested:* The right notes count as muffled, and a sneeze's seeds all land, in the right places, before he can sneeze again. He doesn't head for a latched door, but follows seeds there as he does anywhere. The page shows the job, its progress, the marks and the padlock.

**The status line never urges chalk while he needs his load, or sends him to a latched door.**

- *Proved:* While the door is latched, it never says "cage", "door" or "ahead of him". Nor does it then say "chalk" on Thursday, or on Friday unless he has 100 seeds and is on or just short of the marks.
- *Tested:* Following it gets each job done and him home.

**The status line never flickers over a heap, or asks for a sweep for honey alone.** On Tuesday it warns of a heap on a marked hammer that's high enough to shed honey and is mostly chalk or seeds, until they've been down to half that height for 2 seconds. On Thursday and Friday it warns of chalk, until that has been gone for 2 seconds.

- *Proved:* Unless the seed jar is empty, it asks for a sweep only during a warning. There's none while the piano has no chalk or seeds, as after a sweep, and otherwise a heap's warning lasts at least 2 seconds. Such a heap always brings one if it has no honey in it.
- *Tested:* The line shows each warning, holds it steady over pours and flings, and ends it. The right heaps count when they have honey in them.

**A day's stars on the chart never go down, and only play on that day raises them.**

- *Proved:* Recording a game changes only its own day, only if he's home, and to the better of the two scores. Merging two charts keeps the better of each day. The game saves only when it records a score.
- *Tested:* The page counts, records, merges and shows the stars after a reload, with two tabs, with rubbish saved, and with storage full.

**Earning a star never moves the rest of the page, or brings up a scrollbar.** This is only tested, in 23 sizes of window, scrolled or not. It covers the figure on the day's button, and the report's opening. The star spins whole as far as the window's edge, and a short window scrolls to the stars.

### The controls

The proofs here are about the game's list of the fingers that came down on the keys, where the mouse and Enter count as fingers. It's only tested that the page keeps that list up to date, and passes each press on just once.

**A press that starts on the keys never pours or moves the jar, wherever it slides. One that starts anywhere else, even on the wood around them, pours and plays no key.**

- *Proved:* A pointer's press pours only if it's off the keys, and presses only the key that it's on. A move never starts a pour. A finger that isn't on the list slides onto no key.
- *Tested:* The keys are in the right place, a pouring finger is never on the list, Enter pours nothing, and the jar stays put.

**A key plays one note, straight away unless it's waiting for the sound or catching up, and comes up when you let go, wherever that is.** All your keys come up if you leave the tab or the report opens.

- *Proved:* Once a press reaches the piano, its hammer strikes within 0.15 seconds, unless he silences it. That strike may be shared with her, or with another press of yours. She keeps her pace, unless a sneeze's run has stopped her. A slide presses the key that it ends on, unless it was there already. You hold a key down only while the list has a finger on it. Lifting a finger takes it off the list, and nothing that one finger does moves another.
- *Tested:* A held key strikes just once, and is drawn down and then up. A quick slide and Enter play the right keys. She loses no note to the keys that she doesn't use. A key comes up if you slide off the keyboard, lose the focus, or let go outside the piano, in a pause or with a second button held.

**Waiting for the sound never makes a chord of keys that you played one after another.** If the browser is slow to start the sound, your first note waits for up to half a second. The keys that follow are just as late, and then catch up.

- *Proved:* Waiting keys are passed on in order, with none lost or doubled, and those of one frame were all played on the same tick. A gap of under a second is cut by at most an eighth, and not at all while the sound is starting. A longer rest is cut by at most half, which makes up for half a second's wait.
- *Tested:* The page times the wait and each key, even if starting the sound freezes it. The hammers strike at that spacing, to the nearest frame.

**The sound starts with your first pour or key, unless you've switched it off, and otherwise only with its own button or shortcut.**

- *Proved:* No code switches it on but that of a pour, a key, and the buttons under the piano and their shortcuts.
- *Tested:* Sound is the only one of those buttons to do so. No other click or drag pours or plays, and no click brings up the keyboard's hint.

**A tap on a jar, Sweep up, Pause or Sound works just once, whatever other fingers are down.** A finger that slides off the button does nothing, even if it slides back. Start over, the days and the report's buttons take only a finger that's by itself. This is only tested.

**Clicks or taps that run on into the report never close it or start a new game.** Its buttons look faded, and ignore them, until it has been open for a whole second with no pointer down. Then they stay ready. Tab, Enter and Escape work at once. This is only tested.

### Where the checks stop

- The proofs are about the simulation, and what the speaker is told to play. A frame is proved to run every tick that it's given, but it's only tested that the page gives it 60 a second.
- The proofs don't rule out a panic, which would freeze the piano. Sums and indexes that aren't proved safe are checked at run time.
- A recorder stands in for the browser's audio, so no test covers its permission to start the sound, or a real loudspeaker. Nobody has yet listened to the tunes, which are simplified to one note a beat.
- One graphics reset is a real crash, and the others are simulated. The longest report is written in by a script, which checks that it fits on over a hundred screens, from 568 by 320 up, held either way. Most windows try a star's spin on copies of the page.

## The code

- **site/src/rules/** is the simulation, with no vars or views. Start at piano.stet, whose claims about a tick are spelled out in tick_specs.stet. promises.stet has those about a stretch of play, and latch.stet those about the jobs in job.stet. Gerald is in hamster.stet, and his wait for sleep in sleep.stet.
- **site/src/picture/** draws it. mosaic.stet lays the tiles, scene.stet puts them together, and easel.stet mends lost graphics.
- **site/src/** is the page, which starts at app.stet. game.stet holds the piano, and frames.stet runs and draws it. piano_view.stet passes the canvas's events to pointer_input.stet, keyboard_input.stet and keyboard_hint.stet. fingers.stet keeps what's held down, and says what ends a press. waiting_keys.stet has the first note's wait. saved_chart.stet saves the chart, whose layout is recorded in saved/.
- **The .tests files** sit beside the code, and are named for a file or a subject. They share the steps in helpers.tests and rules/helpers.tests.
- **test/** has the scripts for what only the built page shows, such as the real sound, the layout, a second mouse button and a graphics reset. They all play it through piano.py.

The page uses Stet's look, icons, shortcuts, tooltips and dialog. The arrow keys, the space bar and Enter have their own handlers, since shortcuts doesn't report when a key is let go. The days are plain buttons and not widgets/tabs, whose arrow keys would drop a game just by passing over a day.
