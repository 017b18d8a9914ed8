# Reviews

## 2027-01-08, of fed9ce8

Two bugs were found, both in the page. None was found in the world's rules.

The page was tried in a test's Chromium tab, with a mouse and a simulated finger, and not on a real
device. The steps below are at 4 frames a second, as `Visit` in visit.tests sets up.

### Bugs

**1. On a touch screen, one tap on a tourist can send their whole tour home.**
- Input: a touch screen of 1024 by 768, at `/?seed=2`. At 30 s send a left tour to Echo Corrie. At
  45 s tap once with a finger at (786, 377), on the tourist Chiara L. No notebook is open.
- Right answer: her notebook opens, its button reads "Send this tour home", and all 114 hikers stay.
  README.md says that tapping a hiker opens their notebook, and that a tap does one thing at most.
  A mouse click on the same pixel does just that.
- What it did: her notebook opened with its button already reading "Going home". Five seconds later
  only the 104 locals were left. The viewer never saw the button, and there's no undoing it.
- It also happened at 1366 by 1024, with a tourist of an Ibex Ledge tour dragged to (1173, 277).
  Both taps were on the part of the window where the button then appeared.

**2. A phone never shows some of the valleys' news, even that all seven agree.**
- Input: 390 by 780, at `/?seed=275`. Build all 17 bridges at 0 s, and watch at Walk until 63 s.
- Right answer: "Juniper Combe has settled on keeping left.", and then "All seven valleys have come
  to keep left. Can you turn one back?" README.md says that a phone shows the valleys' news one at a
  time. A window of 1120 by 780 shows both at 45 s.
- What it did: it showed the first from 45 s to 50 s, and never the second, which is told only once.
- It needs no clicks. At `/?seed=4` a phone shows Grand Cirque's news at 27 s, and never "Juniper
  Combe has settled on keeping right." In 300 worlds with every bridge built, the seven came to
  agree 120 times in the first 200 s, and 51 of those came at the same count as other news.

### For the owner to decide

- **Should a link's seed give the same story on every screen?** README.md promises only the same
  beginning, and the rest depends on the frame rate. At `/?seed=4`, after 14 s of Hurry and nothing
  else, the chart read as below. So a shared link, or a ticket's case, plays out differently in a
  real browser.

  | Frames a second | The seven valleys |
  |-|-|
  | 4 | left, right, left, left, right, left, right |
  | 30 | right, right, divided, right, right, right, divided |
  | 60 | left, left, left, left, left, right, left |

- **May a notebook hide the hiker who is being followed?** README.md says that a phone's panels have
  only been looked at. At 640 by 360 a guide's notebook and the title cover nearly all of the map,
  and the notebook covers Pause, Walk and Hurry too. At 390 by 780 the news covers part of the
  notebook's meetings.
- **Should Tab bring a button into view?** At 1120 by 760, follow a hiker with Enter, wait 3 s and
  press Tab. The focus goes to Larch Hollow's L, 785 pixels above the window, and the view stays put.
- **Should Start over clear the news?** Start over at 27 s of seed 4, and the new world still says
  that Grand Cirque and Juniper Combe have settled, until those notices time out.

### What else was tried

- 1,312 worlds of twenty minutes, outside the page: 1,200 swamped with tours with every bridge
  built, and 112 at 60 and 144 ticks a second. Those 112 were swamped, or had a viewer who meddled
  with bridges, gates, tours and sending home, or who herded the locals into one valley. None
  panicked, and none of the 112 lost a local. A group that was sent home was last seen 4 s later.
- The gaps that README.md names. The longest standstill was 55 s, which is still under its minute.
  A valley that was herded full kept a balloon for 81 s, in which its tour can't be sent home.
- In the page: a double click on "Send this tour home", losing the GPU just after it, Start over
  canceled and then accepted, 300 random steps, and seeds of 0, -4 and the ends of 64 bits. All
  behaved. A seed beyond 64 bits begins at random.
- Eight slips were planted together in a copy, and every claim was still proved: a balloon that never
  arrives, visitors with the wrong habit, tourists who land as locals, locals who never ask a gate,
  a gate that goes at the next tick, fumbles left out for one valley of a pair, three seconds lost
  to a fumble, and news that names the wrong side. README.md has to call those jobs only tested.

## 2027-01-08, a second review, of f1b0940

Two more bugs were found, both in the page, and neither changes the world. None was found in its
rules. The code is as it was at the review above, so that review's two bugs are still open.

The steps below are at 4 frames a second in a test's Chromium tab, as before. Touch was also tried on
the page that `stet run` serves, in Chromium with a real clock. No real device was used.

### Bugs

**1. When several borders fall at once, news runs off the bottom of a low window and is never seen.**
- Input: a touch screen of 844 by 390, which is a phone on its side, at `/?seed=71`. Build all 17
  bridges at 75 s, and watch at Walk until 108 s. At 102 s Grand Cirque turns, and six borders fall.
- Right answer: the viewer is told of each fall, that Grand Cirque has given way, and that all seven
  agree. README.md says that a fall is told after the valleys' own news, and that a phone "always
  shows a border's fall". With a mouse, a window of 1366 by 768 has room for all eight notices.
- What it did: it showed four of the falls. The other two, "Grand Cirque has given way, and now keeps
  left." and "All seven valleys have come to keep left. Can you turn one back?" were below the
  window. The list doesn't scroll, and all eight went together after five seconds.
- A laptop's window of 1366 by 650 loses Grand Cirque's news, and with a touch screen the seven's too.
- Five or six borders fell at one count in 13 of 500 worlds, within 78 s of building every bridge.

**2. Tapping a visitor who is coming down from the balloon opens someone else's notebook, or none.**
- Input: 1120 by 760, at `/?seed=2`. At 30 s send a left tour to Grand Cirque, and pause at 35.5 s.
  Click (578, 417), on the red jacket of the tourist under a parasol, just below the basket.
- Right answer: the notebook of that tourist, Juno J. README.md says "Tap a hiker to follow them and
  read their notebook."
- What it did: it opened the notebook of Oona T., a local in a blue jacket.
- Pausing at 34 s instead, and clicking the tourist Femi H. at (559, 413), opens nothing. Of 28 clicks
  on the chests of that group on their way down, 16 went wrong. Each is in the air for 0.7 s, so this
  mostly meets a viewer who has paused.

### For the owner to decide

- **May a fourth piece of the valleys' news push out the first before it's seen?** At 1366 by 768 and
  `/?seed=79`, four valleys settle at 18 s, and "Marmot Meadow has settled on keeping right." never
  shows. It needs no clicks, and happened in 5 of 1,000 worlds.
- **Should a drag or a pinch that begins on a valley's sign move the map?** At 390 by 780 a drag from
  Grand Cirque's sign does nothing. A pinch with both fingers on it enlarges the whole page, panels
  and all, and pinching back on the map doesn't undo that.
- **May the chart cover the controls for time?** At 667 by 375, opening Customs hides Pause, Walk,
  Hurry and Start over until it's folded again.
- **Should a tour that can't finish landing be able to go home?** The review above saw a balloon kept
  for 81 s. With 50 locals herded into Echo Corrie, its bridges closed and tours sent whenever it
  had room, one was kept for 326 s. The herding took nearly an hour of the world's time.

### What else was tried

- README.md's unenforced minute, on maps with none, one or a random set of the bridges, some with
  gates. In 10,000 worlds of ten or twenty minutes, all swamped with tours, none panicked, and the
  longest standstill was 53 s.
- Neither side is favored: after 150 s of 1,000 worlds, 3,480 valleys kept left and 3,475 right.
- Of 1,800 surprise tours, one brought the custom that more valleys had, and 12 never set out.
- 180 taps with a fingertip 30 pixels wide, near the map's buttons at 390 by 780. None did two things,
  and with the whole map showing, each that was in reach pressed the nearest.
- Three fingers, two on one pixel, a canceled touch, a tap on a notice, a hidden tab, tooltips after a
  press, dark mode, a window of 1 by 1, and one of 5120 by 400 at double density. All behaved.
- Half an hour of the world's time with every bridge built left the page's memory flat, at 32 MB.
