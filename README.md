# Left or Right

Seven valleys stand above the clouds, each ringed by a narrow walkway. Nobody has told the hikers which side to pass on. At each meeting both guess from their last five, and either slip past or bump and try again. Their boots stain the planks orange for left and blue for right, and in a minute or two each valley has a custom of its own. Then you can interfere.

- **Build a bridge** with a **+** on a dotted line, or close it with its **×**. A border between two customs usually holds for some minutes, and then one side gives way.
- **Watch a border** in the Borders list. Its bridges fly a flag in both colors, and choosing its row brings it into view.
- **Guard a border** with the gate button on any open bridge. A gate lets one local on every ten seconds, which usually keeps a border standing for a quarter of an hour, but it doesn't stop a tour. It's barred in yellow while it's shut, and has a green lamp while it's open.
- **Send in a tour** with **L** or **R** on a valley's sign. Ten tourists who keep to that side drop from a balloon, follow their guide for a minute, and retire to an inn. One group sometimes turns a valley, and two usually do. A valley takes one balloon at a time, and two groups at most. A group counts against the valley where it landed until its last member has gone. If you only watch, a tour of the rarer custom comes now and then.
- **Send a tour home** with "Send this tour home", on the notebook of its guide or of any of its tourists. The whole group vanishes in puffs of cloud.
- **Tap a hiker** to follow them and read their notebook. With the keyboard on the map, **Enter** follows whoever is nearest the middle, and then each of the others in turn. A jacket shows its wearer's habit.
- **Look around** by dragging, scrolling or pinching, and pause or hurry time.

It's written in Stet, and needs a browser that has WebGPU, with a window of at least 640 by 360, or 360 by 640.

    stet run      # serves it at http://127.0.0.1:8080
    stet prove    # proves the claims
    stet test     # runs the tests, some of which need Chromium

## Borders and gates

Two valleys are joined while a bridge between them is open, which is fully built and not closed. Borders are judged at each of the chart's counts, every three seconds of the world's time.

- A border begins when joined valleys have opposite customs. A pair has one, even with two bridges. It's "wavering" while either valley has no custom, and otherwise "holding".
- It falls when both have the same custom, which is told once, after the valleys' own news. If they're no longer joined it ends without news, even if they agree. A later border starts from nothing.
- The list gives them oldest first, with their age, crossings and seconds lost. A crossing is anybody stepping off one of its bridges into the valley that they didn't come from. Each fumble in either valley, or on its bridges, loses two seconds.
- The list also names the longest border so far, standing or ended. In a tie the earlier stays.
- A gate lets one local step onto its bridge every ten seconds at most, counting both ends together, and the first may go at once. Locals who had already turned toward the bridge when it went up may still go, and don't count. A local who is refused walks on along the rim.
- Guides and tourists pass freely and use up nobody's turn, and nobody is kept from leaving a bridge. Gates change nothing in how hikers guess, pass, yield or remember.
- Closing a bridge takes its gate away. Putting a gate up or taking it away puts off the surprise tour, as building does.
- Start over clears the borders, the longest and the gates.

This was measured once by hand, in seeds 0 to 199 with no tours. At 150 s, 198 of them had neighbors with opposite customs, and one bridge was built between the first such pair.

| | Still standing after 15 minutes | |
|-|-|-|
| With no gate | 9 of 198 | Half had fallen within 4:39 |
| With a gate | 181 of 198 | Each of those had had 63 to 72 crossings. The first to fall lasted 3:51 |

## Sending a tour home

- The button is off until that group's balloon is empty, and then works for as long as any of them are about. A local's notebook has none.
- Once it's pressed it reads "Going home" and is off, on all of that group's notebooks. There's no undoing it.
- Each of them vanishes where they are, on a bridge too, and all are gone within five seconds of the world's time. While it's paused, nobody goes. The notebook of one who is being followed closes when they go.
- Nobody else goes with them, not even another group of the same side in the same valley. Their stains stay on the planks.
- The group stops counting against its valley when its last member has gone. Vanishing from a bridge isn't a crossing.
- Pressing it puts off the surprise tour, as building does. Start over forgets that any group was sent home.

## Taps, news and panels

- A tap does one thing at most, and only to what was in sight when it began. So it never presses what it opens or uncovers, a button that was off, or anything that a panel hides.
- A tap finds the hiker who is drawn nearest, within 36 pixels, in the air as on the planks. The view follows them where they're drawn too.
- A drag or a pinch moves the map wherever on it it begins, on a sign or one of its buttons too. It presses nothing, and doesn't enlarge the page.
- Each notice is wholly in sight for five seconds of real time, once, unless it's dismissed sooner. Those that don't fit wait their turn, in the order in which they were told, and keep their words. Start over drops them all, shown or waiting.
- In a window of at least 640 by 360, or 360 by 640, Pause, Walk, Hurry and Start over are in sight and take a tap, whichever panels are open. Once the view has closed in on a hiker, no panel or notice covers them, and "Send this tour home" stays in sight. News covers neither those four controls nor a notebook.

## Limits

- After its beginning, a seed's story depends on the frame rate, so a link may play out differently on another screen.
- Tab can reach a button on the map that's outside the window, and the view doesn't move to it.
- A tour whose balloon is kept waiting can't be sent home meanwhile.

## What's proved

The walkways are divided into spots, a stride apart, with room for one hiker on each. Time moves in ticks of at most a twentieth of a second. The first four rules below hold on any map.

Apart from the queue of notices, the proofs are about the world, and stop short of the page. So it's only tested that a tap or a key does what it should, that the picture matches the world, and that the news, the notebooks and the Borders list are put into the right words.

**Each hiker chooses alone, from their own last few meetings.**
- A notebook holds five meetings at most.
- Each guess comes from that hiker's notebook and one roll of a die, and can't be changed within a round. When one yields, the other goes by their own habit, or their last guess if they have none. So only the yielder takes account of the other's choice.
- Rolling the two dice takes two separate draws from the generator.
- Neither side is favored. Remembering more meetings on a side never makes it less likely, and someone whose last five all went one way tries that way first.

That every round of every meeting gets fresh dice, and that the guesses come out fair and independent, is only tested.

**Every meeting is recorded exactly once by both.**
- Every hiker keeps their own notebook, and it changes only when a meeting of their own ends.
- That adds one entry to each of the two notebooks. It names the other hiker and the side that they passed on, and only the oldest entry is dropped for it.
- No meeting is broken off or begun again. In all, exactly two entries have been written for each one that has finished.
- Nobody is in two places, or two meetings, at once. An arrival or a departure moves nobody else.

That hikers who face each other do begin a meeting is only tested.

**Two hikers never pass through each other.**
- No spot is ever held twice, and a walker holds a spot before moving onto it.
- In one tick, a hiker stays put or moves to a neighboring spot.
- Two hikers trade spots, or change order along a row of spots, only by finishing a meeting with each other, which both write down.
- Throughout a meeting the two are at least a body's width apart, and they can only get past once they have taken the same side. They begin on their own spots, and end on each other's.

These proofs take a meeting to be on a straight stretch. Distances on the real map, with its bends and junctions, are only tested.

**Someone always yields.**
- After three fumbles one of the two yields, and they pass. A meeting is over by the first tick that reaches four seconds.
- A guide yields only to another guide. Among the rest, a hiker never yields to one who is less sure.

**Nobody stands on thin air.** Whatever bridges are built or closed, and whatever tours are sent, a bridge has all its planks while anybody is on it, or has chosen to step onto it.

That a bridge does go up, and that a closed one empties and comes down, is only tested, at all 17 crossings.

**A balloon sets down ten, and doesn't linger.**
- It starts with ten aboard. Each who leaves it comes onto the walkways, and it flies off only once it's empty.
- They land in its own valley, so never on a bridge, and never on a spot that someone holds.
- Once it has hovered for nine seconds, it keeps someone aboard only if the valley has no free spot.

It's only tested that the balloon arrives and keeps the world's time, and that the ten are a guide and nine tourists of that tour, with its habit. So are their order, the spots that they choose, and that the way down takes under a second.

**A tour that's sent home is gone in five seconds, and goes alone.**
- Five seconds of the world's time after a group is sent home, none of it is on the walkways or in a balloon, then or later.
- Sending one group home sends no other, and moves nobody until time runs. The world never sends a group home by itself, and never calls one back.
- Their vanishing leaves everyone else where they are, with their notebook as it was.

It's only tested that the button is on when it should be, that the valley gets its room back, and that vanishing is no crossing. So is that other hikers leave only by an inn, once their tour is over.

**The news agrees with the count.** There's news that a valley keeps to a side, or that all seven do, only if the count has at least four locals in each, and four in five of them on that side. The chart says "left" or "right" by the same measure.

It's only tested that the count is right, that the news, the chart and the borders all get the same one, and that news does come and isn't repeated.

**Notices wait their turn.**
- A new one goes to the back of the queue and pushes out no other. They keep their order, and taking one down removes only that one, and only if it was among those shown.
- Given their heights and the room, the oldest is shown, and after it as many as fit.

It's only tested that all news joins the queue, that the page measures and draws the notices rightly, that each has its five seconds, and that only Start over empties the queue.

**The borders agree with the chart, and each ends once.**
- A pair of valleys has one border at most. It begins at the first count when they're joined and have opposite customs, and lasts until a count when they have the same custom or are no longer joined.
- Its fall is told once, when its valleys are still joined and have the same custom, and names that side.
- A border is wavering whenever the last count didn't find the two opposite, and only then.
- Every open bridge of a standing border is given a flag, and no other bridge is.

The figures in the Borders list are only tested: the crossings, the seconds lost, the ages, the order and the longest. All that's proved of them is that a meeting signals each of its fumbles once, and that counting a fumble or a crossing adds no more than one to a border.

**A gate lets one local through at a time.**
- Once it has let a local through, it refuses the rest until that one has stepped on or given up, and for ten seconds after the step. Otherwise it lets through whoever asks.
- A guide's or a tourist's choice of way uses up nobody's turn.
- Only an open bridge has a gate.

That much is proved of the gate itself. It's only tested that every local has to ask it, that it stays up and keeps its count, and that it hears of the step when it happens. So is that visitors, and anyone leaving a bridge, are never refused.

No proof says that the program never stops with an error. Its indexes, its sums and a few other conditions are checked as it runs.

## What else is only tested

- On the real map, with its bends and junctions, no two hikers come within 0.56 of a stride of each other. That's tried for every link between spots, at each hundredth of a second of a round, and in running worlds too. A body is 0.6 wide, so shoulders can just brush at a junction, and in the picture a nearer hiker does cover part of one who is behind.
- Neighboring spots are about a stride apart, and hikers glide between them without a jump.
- Even a full walkway keeps moving, and nobody stands on one spot for a minute, even when valleys get every tour that they have room for. Nothing enforces that limit. In 240 such runs of twenty minutes, measured once by hand, the longest standstill was 44 seconds, and the slowest visitor took just over seven minutes to reach an inn. With all 17 bridges gated, the longest standstill in 60 runs of ten minutes was 36 seconds, and every visitor had gone in within three and a half minutes of the end.
- With no gate and no tour sent home, three seeds run exactly as they did before there were gates.
- Customs form, borders hold and fall, gates guard them, and tours convert, about as often as is said above. Those tests count over a few dozen seeds at most. In 280 worlds, measured once by hand, one group turned a valley 101 times, and two groups 243 times.
- Tourists make for their guide's track if they land away from it, follow it unless they run out of patience, and all find an inn in the end, unless they're sent home. Nobody leaves in any other way. A valley is never sent a third group while two are about.
- The stains, the chart, the camera and the seed in a link. The keyboard can build, put up a gate, choose a border, send a tour, send one home, pause and open any notebook. No button on the map covers another, and while the whole map shows, the Borders list covers none. The rules above for taps, drags and pinches hold, and a tap finds the nearest small button. That's been tried in Chromium, with a mouse and a simulated finger, but not on a real phone.
- What the panels and the news leave in sight, with every mix of open panels, in the two smallest windows, in six more where the layout changes, and in some drawn at random.
- What the page shows. app.tests runs a twin of the page's world from the same seed (`/?seed=4`), and looks in the picture for the land, the hikers, their fumbles, the stains, a bridge, the flags, a gate, the balloons, the puffs and the night.

The smoke and the geese have only been looked at. The page has been drawn only by Chromium's software GPU, so its speed on a real one hasn't been measured.

## Where the spec was silent

- What both hikers remember is the side that they finally passed on, and not their first guesses.
- A balloon is empty, and everyone is down, within ten seconds of its arrival. The guide lands first, and the others behind the guide if there's room within about eight seconds. The rest take the free spots in that valley that are the shortest walk from where the guide came down. They walk toward that spot until they meet the guide's track, and follow it from there. Only a valley with no free spot keeps a balloon longer, and then they land as spots come free.
- A balloon that's kept waiting climbs above the valley's far rim, so that its passengers come down to any spot from above. Its basket stays in sight, below the valley's sign, and it drifts clear of the sign as it leaves.
- No meeting is broken off to send a tour home. Whoever is in one finishes it, both write it down, and then they vanish. The rest go as soon as time runs, even in mid-stride or on the way down from the balloon. If that last meeting takes someone off a bridge into the other valley, they have crossed, and they vanish from the rim.
- The empty balloon of a group that's sent home flies off as it would have.
- In a small window, a notebook's meetings scroll so that what's below them stays in sight. If it's 460 pixels high or less, the Borders list makes way for a notebook.
- On a phone, which is any window under 640 pixels wide, or in one under 560 high, the title makes way for a notebook or the open chart, all but its controls for time. On a phone it does so for the open Borders list too.
- A close-up can have any hiker in its middle, even at the map's edge.
- Tourists arrive remembering five meetings from home. After that they learn as anyone does.
- While L and R are under 16 pixels wide, a tap on the map within 22 pixels of the middle of an L, an R, a bridge's button or a gate's presses the nearest of them, once, and follows no hiker. If that one is off, nothing happens.
- A link with a seed, such as `/?seed=4`, always begins the same way, and so does Start over. The seed may stand anywhere in the query. Only the first counts, and if that isn't a whole number the world begins at random.
- Bridges can be built at the marked crossings only.
- A hiker who has waited 25 seconds tries another way, even a tourist who leaves the guide by doing so. A visitor who was making for an inn then takes the long way round, without turning back.
- A standstill of under a minute, and a brush of shoulders, are good enough.
- Locals have no home, and a valley may lose them all. A valley's custom is the habit of four in five of the locals who are in it now, and it takes at least four locals. Visitors aren't counted.
- With one to three locals the chart says "too few", and with none it says "empty". Such a valley makes no news, and while there is one, the seven aren't said to agree. Its earlier custom is remembered, so refilling with the same one is no news.
- A gate is shut from the moment when it lets a local turn toward the bridge until ten seconds after they've stepped on, since they may have to wait or get past someone first. If they give up and go another way, it opens at once.
- A gate that's taken away and put up again is a new one, whose first local may go at once.
- A border's age, crossings and seconds lost run on between the counts. Its age is in whole seconds, from the count at which it began.
- A crossing counts when the hiker steps off, even if they stepped on before the border began, or the bridge has been closed since. A fumble counts when its round ends. One with a hiker on the rim and the other on a bridge is in that valley.
- A closed bridge loses its flag at once, though its border lasts until the next count.
- Of two borders that begin at the same count, the one that's listed first counts as the earlier.
- Choosing a row stops the view from following a hiker, but leaves their notebook open.
- The Borders list starts folded in a small window. On a phone it makes way for a notebook or the open chart.
- The news has less than half the window's height, whatever is open, and a phone shows one notice at a time. With a notebook open, a notice may cover part of the chart.
- A notice's time stops while the tab is hidden, while Start over's question is up, and while the mouse has been moved onto it or its × has the focus. If the window shrinks so that it no longer fits, it waits again, and has the rest of its time later.

## The code

It's all in site/src.

| Folder | What's in it |
|-|-|
| rules/ | Notebooks, meetings, the crowd, bridges and gates, in whole numbers, with their claims. roll_call.stet and passing.stet are only for the proofs |
| land/ | The valleys, and the map of spots |
| life/ | The world, which steers the crowd: routes, tours, stains, puffs and traffic. The chronicle and the borders are judged from it |
| scenery/ | The mountains, woods and inns, as flat triangles |
| draw/ | The shaders, and the order of the layers in scene.stet |
| page/ | The page's state, its camera, its panels, the news, the buttons on the map, and what a press may do |

The page uses Stet's look, icons, tooltips, dialog, gestures and zoom buttons. It leaves four parts that might have fit. widgets/toasts shows a notice and starts its time at once, with no way to learn first whether it will fit, or to take back one that has no button. So the news has a list of its own, in the look's style for a toast. `Zoomable` enlarges markup, where this canvas has to be drawn afresh at each scale. extra/data_table is for rows to sort and filter, but the customs are a chart of seven ribbons, and the borders are a list of two-line buttons in a fixed order, with no room for headers. widgets/shortcuts isn't needed, since the only keys belong to the map: Enter, and those for the view, which extra/gestures reads.
