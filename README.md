# Hamster in the School Piano

The school piano is plodding through "Morning Has Broken", seen from inside as a mosaic, and Gerald the hamster is asleep at the bass end. Pour in seeds, honey and chalk, and lure him across the hammers to his cage. There are six gold stars to earn, and he gets a school report at the end.

    stet run --watch    # serves it at http://127.0.0.1:8080
    stet test           # needs Node 22.15 or later, and Chromium
    stet prove

It's written in Stet, whose pages are experimental. It has been tried only in Chromium.

## How to play

Choose a jar (or press 1, 2 or 3), and press and hold in the piano to pour. Without a pointer, tab to the piano, move the jar with the arrow keys and hold the space bar. The sound starts with your first pour. S sweeps up, which puts the loose seeds back in their jar. P pauses, and M switches the sound.

- **Seeds** lure him. With 100 in his cheeks, he silences the notes that he sits on, and won't fit through his door.
- **Honey** oozes between hammers, which then strike together until it wears off. It holds him for a moment too.
- **Chalk** muffles the string above it. One sniff makes him sneeze his whole load toward the farther end, and the seeds trip the hammers that they land on. He then holds his breath for three seconds, so that chalk can't trap him.

## The rules that it keeps

| Rule | Proved | Only tested |
|-|-|-|
| Every note comes from a hammer that you can see striking. | Each note of a frame comes from a hammer that's against its string at the end of that frame, however slow the screen is. The speaker can be told to strike only through the function that plays such notes. | That the canvas draws the hammer there, and that the page sends the right key in the same frame. |
| Seeds are never lost. | The seeds in the jar, the piano, his cheeks and his bowl always add up to 500. | That the page shows those figures. |
| Each seed that goes into his cheeks comes out again. | His cheeks are empty again within 90 seconds of play. If he has met no chalk and isn't home by then, the piano's own dust makes him sneeze. | That he eats, that he notices chalk near him, and that a sneeze plays a run. |
| He's never hurt or stuck for good. | Whatever you do, he's free of a flight, the honey or the doorway within 3.5 seconds of play, though a new mishap may follow. He never passes either end of the piano. The rules have no such thing as injury. | That he can be lured home after random mischief, and across a piano that's kept full of honey and chalk. That he stays on top of a heap. |
| Hammers fling what's on them, unless he's too heavy. | A hammer that strikes is cleared of its tiles, and flings him if he's on it. None strikes while he sits on it with a full load. | That the tune kicks the right hammers, which hammers count as under him, and how high things go. |
| Honey makes chords, and chalk muffles. | A kick starts all the ready hammers that are glued to that one, and no others. | That honey finds the gaps, and all of the muffling. |

Tests listen at the speaker's port, so none checks the tone itself. Its levels were measured once from a rendering, and nobody has yet listened to it.

## The code

- site/src/rules/ is the simulation, with no vars or views. Start at piano.stet, which has the main claims.
- site/src/picture/ draws it. mosaic.stet lays the tiles, and scene.stet puts the picture together.
- site/src/ has the page's state, its controls and its sound.

The page uses Stet's look, icons, shortcuts, tooltips and dialog. The arrow keys and the space bar have their own handlers, since shortcuts doesn't report when a key is let go.
