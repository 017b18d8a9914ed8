# Left or Right

Left or Right is a small world in a web page, for watching customs form, spread and collide. Seven valleys stand above the clouds, each ringed by a narrow walkway, and nobody has told the hikers which side to pass on. They learn from their meetings, and in a minute or two each valley has a custom of its own. Then you can interfere, by joining valleys with bridges and sending in tour groups.

## Run it and play

It's written in Stet, and needs a browser that has WebGPU.

    stet run      # serves it at http://127.0.0.1:8080
    stet prove    # proves the claims
    stet test     # runs the tests, which need Chromium and take about ten minutes

Orange stands for left, and blue for right. A jacket shows its wearer's habit, and boots stain the planks with the color of each choice.

- **Build a bridge** with a **+** on a dotted line, close it with its **×**, or guard it with the fence button.
- **Send in a tour** with **L** or **R** on a valley's sign, and send it home from any member's notebook.
- **Tap a hiker** to follow them and read their notebook. **Enter** on the map follows whoever is nearest the middle, and then each of the others in turn.
- **Look around** by dragging, scrolling or pinching, or choose a row of the Borders list to see that border.

### A first visit

These steps go the same way at any frame rate.

1. Open http://127.0.0.1:8080/?seed=4, and press **Pause**.
2. Press a **+** between Grand Cirque and Cowbell Alp, and then the **L** on Echo Corrie's sign. That sign's L and R go off.
3. Press **Walk**. The bridge goes up, and a fence button appears beside it. Press that, and a gate stands at each end.
4. Meanwhile an orange balloon sets down ten visitors in Echo Corrie. When the sign's L and R come back on, press **Pause**.
5. Tap the visitor who carries a flag, or press Enter on the map until you come to her. Her notebook says that she is Esme A., a tour guide.
6. Press **Send this tour home**, which then reads "Going home". Press **Walk**. The whole group vanishes in puffs of cloud, and her notebook closes.

## Rules and limits

Times are the world's, which stop at Pause and run five times as fast at Hurry, unless they're called real.

### Meetings

- Each hiker guesses alone, from a notebook of their last five meetings. If the two guess different sides, they bump, which is a fumble, and try again.
- After three fumbles one of them yields, and they pass. A guide yields only to another guide, and among the rest nobody yields to one who is less sure. The other goes by their own habit, or by their last guess if they have none.
- Both write down who they met and the side that they finally passed on, and not their first guesses.
- A hiker who has waited 25 seconds tries another way, even a tourist who leaves the guide by doing so. A visitor who was making for an inn then takes the long way round, without turning back.

### Customs

- The valleys are counted every three seconds. The chart, the news and the borders all go by that count.
- A valley's custom is the habit of four in five of the locals who are in it now, and it takes at least four locals. Visitors aren't counted.
- Locals have no home, so a valley may lose them all. With one to three the chart says "too few", and with none it says "empty".

### Bridges and gates

- Bridges can be built only on the dotted lines. One is open, and joins its valleys, while it's fully built and not closed. A closed one comes down once it's empty.
- Only an open bridge can have a gate, and closing the bridge takes its gate away.
- A gate lets one local step onto its bridge every ten seconds at most, counting both ends together. A local who is refused walks on along the rim.
- It's shut from the moment when it lets a local turn toward the bridge until ten seconds after they've stepped on. If they give up and go another way, it opens at once. It's barred in yellow while it's shut, and has a green lamp while it's open.
- A new gate's first local may go at once, and one that's taken away and put up again is new. Locals who had already turned toward the bridge when it went up may still go, and don't count.
- Guides and tourists pass freely and use up nobody's turn, and nobody is kept from leaving a bridge. Gates change nothing in how hikers guess, pass, yield or remember.

### Borders

- A border begins at a count when joined valleys have opposite customs. A pair has one, even with two bridges. It's "wavering" while either valley has no custom, and otherwise "holding".
- It falls when both have the same custom. If they're no longer joined it ends without news, even if they agree. A later border starts from nothing.
- Its open bridges fly a flag in both colors. A closed bridge loses its flag at once, though its border lasts until the next count.
- The Borders list gives them oldest first, with their age, crossings and seconds lost, which all run on between the counts. An age is in whole seconds, from the count at which the border began.
- A crossing is anybody stepping off one of its bridges into the valley that they didn't come from. It counts even if they stepped on before the border began, or the bridge has been closed since.
- Each fumble in either valley, or on its bridges, loses two seconds when its round ends. One with a hiker on the rim and the other on a bridge is in that valley.
- The list also names the longest border so far, standing or ended. In a tie the earlier stays, and of two that begin at the same count, the one that's listed first is the earlier.

A border usually holds for some minutes, and a gate usually keeps it standing for a quarter of an hour.

### Tours

- A tour is a guide and nine tourists, who drop from a balloon. They arrive remembering five meetings from home, all on their tour's side, and after that they learn as anyone does. They follow their guide for a minute, and then retire to an inn. Nobody leaves the map in any other way, unless they're sent home.
- A valley takes one balloon at a time, and two groups at most. A group counts against the valley where it landed until its last member has gone.
- Everyone is down within ten seconds of the balloon's arrival. Only a valley with no free spot keeps it longer, and then they land as spots come free.
- The guide lands first, and the others behind the guide if there's room within about eight seconds. The rest take the free spots in that valley that are the shortest walk from where the guide came down. They walk toward that spot until they meet the guide's track, and follow it from there.
- A balloon that's kept waiting climbs above the valley's far rim, so that its passengers come down from above. Its basket stays in sight, below the valley's sign, and it drifts clear of the sign as it leaves.
- If you only watch, a surprise tour of the rarer custom is sent every 80 seconds, if its valley has room. Building or closing a bridge, putting up a gate or taking it away, and sending a tour in or home each put it off.

One group sometimes turns a valley, and two usually do.

### Sending a tour home

- The button is off until that group's balloon is empty, so a tour whose balloon is kept waiting can't be sent home meanwhile. It then works for as long as any of them are about. A local's notebook has none.
- Once it's pressed it reads "Going home" and is off, on all of that group's notebooks. There's no undoing it.
- Each of them vanishes where they are as soon as time runs, even in mid-stride, on a bridge or on the way down from the balloon. Whoever is in a meeting finishes it first, and both write it down. All are gone within five seconds, and the notebook of one who is being followed closes when they go.
- Vanishing from a bridge isn't a crossing. But if that last meeting takes someone off a bridge into the other valley, they have crossed, and they vanish from the rim.
- Nobody else goes with them, not even another group of the same side in the same valley. Their stains stay on the planks, and their empty balloon flies off as it would have.

### The news

- There's news when a valley settles on a custom or gives way, when all seven agree, and when a border falls. Each is told once, and a fall comes after the valleys' own news.
- A valley with too few locals, or none, makes no news, and while there is one, the seven aren't said to agree. Its earlier custom is remembered, so refilling with the same one is no news.
- Each notice is wholly in sight for five real seconds, once, unless it's dismissed sooner. Those that don't fit wait their turn, in the order in which they were told, and keep their words.
- A notice's time stops while the tab is hidden, while Start over's question is up, and while the mouse has been moved onto it or its × has the focus. If the window shrinks so that it no longer fits, it waits again, and has the rest of its time later.
- The news has less than half the window's height, whatever is open, and a phone shows one notice at a time. It never covers a notebook, but with one open it may cover part of the chart.

### Taps, keys and the view

- The keyboard alone can build, put up a gate, choose a border, send a tour in or home, pause and open any notebook.
- A tap does one thing at most, and only to what was in sight when it began. So it never presses what it opens or uncovers, a button that was off, or anything that a panel hides.
- A tap finds the hiker who is drawn nearest, within 36 pixels, in the air as on the planks. If there's none, it closes the notebook.
- While L and R are under 16 pixels wide, a tap on the map within 22 pixels of the middle of an L, an R, a bridge's button or a gate's presses the nearest of them, once, and follows no hiker. If that one is off, nothing happens.
- A drag or a pinch moves the map wherever on it it begins, on a sign or one of its buttons too. It presses nothing, and doesn't enlarge the page.
- The view follows a hiker where they're drawn, and can have them in its middle even at the map's edge. Dragging the map or choosing a border stops that, but leaves their notebook open.

### Windows and panels

- The window has to be at least 640 by 360, or 360 by 640. A phone is any window under 640 pixels wide.
- Pause, Walk, Hurry and Start over are in sight and take a tap, whatever panels and news are up. Once the view has closed in on a hiker, no panel or notice covers them.
- In a small window a notebook's meetings scroll, so that what's below them, such as "Send this tour home", stays in sight.
- On a phone, or in a window under 560 pixels high, the title makes way for a notebook or the open chart, all but its controls for time. On a phone it does so for the open Borders list too.
- The Borders list starts folded in a small window. It makes way for a notebook if the window is 460 pixels high or less, and on a phone it makes way for a notebook or the open chart.
- No button on the map covers another, and while the whole map shows, the Borders list covers none.

### Seeds and starting over

- A link with a seed, such as `/?seed=4`, always begins the same way, and so does Start over. The seed may stand anywhere in the query. Only the first counts, and if that isn't a whole number the world begins at random.
- Start over clears the bridges, the gates, the borders, the longest border and all notices, shown or waiting. It forgets that any group was sent home, but keeps the view and the pace.

### Limits

- After its beginning, a seed's story depends on the frame rate, so a link may play out differently on another screen.
- A hiker can be stuck in a queue. The longest standstill in over a thousand runs of twenty minutes, most of them swamped with tours, was 55 seconds. Nothing enforces a limit.
- A full valley can keep a balloon for minutes. One was kept for 326 seconds, after 50 locals had been herded into Echo Corrie and its bridges closed.
- Shoulders can just brush at a junction, and in the picture a nearer hiker covers part of one who is behind.
- Tab can reach a button on the map that's outside the window, and the view doesn't move to it.

## What's proved, and what's only tested

The walkways are divided into spots, a stride apart, with room for one hiker on each. Time moves in ticks of at most a twentieth of a second. The first four rules below are proved on any map. No proof says that the program never stops with an error. Its indexes, its sums and a few other conditions are checked as it runs.

**Each hiker chooses alone.** A notebook holds five meetings at most. Each guess comes from that hiker's notebook and one roll of a die, and can't be changed within a round, so only a yielder takes account of the other's choice. The two dice are separate draws. Neither side is favored: remembering more meetings on a side never makes it less likely, and someone whose last five all went one way tries that way first. It's only tested that every round gets fresh dice, and that the guesses are fair and independent.

**Every meeting is recorded exactly once by both.** A notebook changes only when a meeting of its owner's ends, which adds one entry to each of the two and drops only the oldest. No meeting is broken off or begun again. Nobody is in two places or two meetings at once, and an arrival or a departure moves nobody else. It's only tested that hikers who face each other do begin a meeting.

**Two hikers never pass through each other.** No spot is held twice, a walker holds a spot before moving onto it, and a tick moves nobody beyond a neighboring spot. Two hikers trade spots, or change order along a row of spots, only by finishing a meeting with each other. It takes each from their own spot to the other's, keeps them a body's width apart, and lets them past only once they have taken the same side.

That width is proved on a straight stretch. On the real map it's only tested, for every link between spots and in running worlds, that no two come within 0.56 of a stride, where a body is 0.6 wide. So is that neighboring spots are about a stride apart, and that nobody jumps.

**Someone always yields,** as the rules for meetings say, and a meeting is over by the first tick that reaches four seconds. It's only tested that a full walkway keeps moving, and that nobody stands on one spot for a minute.

**Nobody stands on thin air.** Whatever the viewer does, a bridge has all its planks while anybody is on it, or has chosen to step onto it. It's only tested that each of the 17 does go up, empty and come down.

**A gate lets one local through at a time.** It's shut just when the rules say, and otherwise lets through whoever asks. A visitor uses up nobody's turn, and only an open bridge has a gate. It's only tested that every local has to ask it, that it stays up, keeps its count and hears of each step, and that visitors and anyone leaving a bridge are never refused.

**The borders agree with the chart.** A pair has one at most, which begins, wavers and ends at just the counts that the rules give. Its fall is told once and names the right side, and just its open bridges are given flags. The figures and the order in the Borders list are only tested. All that's proved of them is that a meeting signals each fumble once, and that counting a fumble or a crossing adds no more than one.

**A balloon sets down ten, and doesn't linger.** Each lands on a free spot in its own valley, and it flies off only once it's empty. After nine seconds it keeps someone aboard only if the valley has no free spot. The other rules for tours are only tested, including that the balloon arrives and keeps the world's time, who the ten are, and that the way down takes under a second.

**A tour that's sent home is gone in five seconds, and goes alone.** None of it is on the walkways or in a balloon, then or later. Sending it moves nobody until time runs, and its vanishing leaves everyone else's place and notebook as they were. The world never sends a group home by itself, or calls one back. It's only tested that the button is on when it should be, that the valley gets its room back, and that vanishing is no crossing.

**The news agrees with the count.** A valley, or all seven, is said to keep to a side only if the count finds that custom there, and the chart says "left" or "right" by the same measure. It's only tested that the count is right, that the news, the chart and the borders all get the same one, and that news does come and isn't repeated.

**Notices wait their turn.** A new one goes to the back and pushes out no other, they keep their order, and taking down one that's shown removes only that one. Given their heights and the room, the oldest is shown, and after it as many as fit. The other rules for notices are only tested, and so is that all news joins the queue and is measured rightly, and that only Start over empties it.

### The page is only tested

Apart from that queue and the chart's words, the proofs stop short of the page. Its tests run a twin of its world from the same seed, and check the picture, the words, the taps, the keys, the view and the first visit above. They try every mix of open panels in the smallest windows, in six where the layout changes, and in some drawn at random.

All of that runs in Chromium, with a mouse and a simulated finger, and hasn't been tried on a real phone. The smoke and the geese have only been looked at. The page has been drawn only by Chromium's software GPU, so its speed on a real one hasn't been measured.

### How often things happen

Tests check that customs form, borders hold and fall, gates guard them and tours convert about as often as is said above, over a few dozen seeds at most. Another holds three seeds to exact figures, with no gate and no tour sent home. These larger runs were each measured once by hand.

| What was run | What happened |
|-|-|
| In seeds 0 to 199, with no tours, the first neighbors with opposite customs at 150 s were bridged. 198 seeds had such a pair. | Nine borders still stood after 15 minutes, and half had fallen within 4:39. |
| The same bridges were given gates. | 181 still stood, each with 63 to 72 crossings. The first to fall lasted 3:51. |
| Tours were sent against a valley's custom in 280 worlds. | One group turned the valley 101 times, and two groups 243 times. |
| The valleys got every tour that they had room for, in 240 runs of twenty minutes. | The slowest visitor took just over seven minutes to reach an inn. |
| The same was done with all 17 bridges gated, in 60 runs of ten minutes. | The longest standstill was 36 seconds, and every visitor had gone in within three and a half minutes of the end. |

## Where things are in the code

It's all in site/src, apart from site/style.css, whose last part lays out the panels. app.stet is the page.

| Folder | What's in it |
|-|-|
| rules/ | Notebooks, meetings, the crowd, bridges and gates are here, in whole numbers, with their claims. roll_call.stet and passing.stet are only for the proofs. |
| land/ | This has the valleys and the map of spots. In the code, a `Crossing` is a place for a bridge. |
| life/ | world.stet runs the crowd, and routes.stet chooses every hiker's way. tour.stet unloads a balloon, and track.stet has its guide's track. The chronicle and the borders are judged from the world. |
| scenery/ | The mountains, woods and inns are built here, from flat triangles. |
| draw/ | These are the shaders. scene.stet orders the layers, and placement.stet says where each hiker is drawn. |
| page/ | game.stet runs the world and tells the news, camera.stet steers the view, taps.stet follows a tap from press to lift, and markers.stet has the buttons on the map. Each panel has a file of its own. |
| helpers/ | The page's tests share these. steps.tests acts on a tab, sights.tests reads one, and visit.tests keeps its twin world. |

The page's tests are beside app.stet, with a file for each subject, and the other tests are beside the code that they check. Spec functions and the tests' models repeat some of the program on purpose, so that one slip can't change both. Don't merge them.

The page uses Stet's look, icons, tooltips, dialog, gestures and zoom buttons. It leaves four parts that might have fit:

- widgets/toasts shows a notice and starts its time at once, with no way to learn first whether it will fit, or to take back one that has no button. So the news has a list of its own, in the look's style for a toast.
- `Zoomable` enlarges markup, where this canvas has to be drawn afresh at each scale.
- extra/data_table is for rows to sort and filter. The customs are a chart of seven ribbons, and the borders are two-line buttons in a fixed order, with no room for headers.
- widgets/shortcuts isn't needed, since the only keys belong to the map: Enter, and those for the view, which extra/gestures reads.
