# Left or Right

Seven valleys stand above the clouds, each ringed by a narrow walkway. Nobody has told the hikers which side to pass on. At each meeting both guess from their last five, and either slip past or bump and try again. Their boots stain the planks orange for left and blue for right, and in a minute or two each valley has a custom of its own. Then you can interfere.

- **Build a bridge** with a **+** on a dotted line, or close it with its **×**. A border between two customs usually holds for some minutes, and then one side gives way.
- **Send in a tour** with **L** or **R** on a valley's sign. Ten tourists who keep to that side drop from a balloon, follow their guide for a minute, and retire to an inn. One group sometimes turns a valley, and two usually do. A valley takes one balloon at a time, and two groups at most. If you only watch, a tour of the rarer custom comes now and then.
- **Tap a hiker** to follow them and read their notebook. A jacket shows its wearer's habit.
- **Look around** by dragging, scrolling or pinching, and pause or hurry time.

It's written in Stet, and needs a browser that has WebGPU.

    stet run      # serves it at http://127.0.0.1:8080
    stet prove    # proves the claims
    stet test     # runs the tests, some of which need Chromium

## The rules

These are proved of site/src/rules, whatever the map is and however the hikers are steered.

**Each hiker chooses alone, from their own last few meetings.**
- A notebook holds five meetings at most.
- Each guess comes from that hiker's notebook and one roll of a die, and can't be changed within a round. When one yields, the other goes by their own habit, so only the yielder takes account of the other's choice.
- Neither side is favored, and someone whose last five meetings all went one way tries that way first.

**Every meeting is recorded exactly once by both.**
- Finishing a meeting adds one entry to each notebook. It names the other hiker and the side that they passed on, and only the oldest entry is dropped for it.
- In all, exactly two entries have been written for each meeting that has finished.
- Nobody is in two places, or two meetings, at once. The head count changes only by arrivals and departures.

**Two hikers never pass through each other.**
- A walkway is a row of spots, and no spot is ever held twice. A walker holds a spot before moving onto it.
- Throughout a meeting the two are at least a body's width apart, and they can only get past once they have taken the same side.

**Someone always yields.**
- After three fumbles one of the two yields, and they pass. No meeting lasts more than four seconds.

**A bridge loses no planks while it's in use.** Working out whether it's in use is only tested.

## What's only tested

- On the real map, with its bends and junctions, no two hikers come within 0.56 of a stride of each other, and nobody jumps or stands on a bridge that isn't there. In the picture, a nearer hiker does cover part of one who is behind.
- Hikers who face each other do meet, and even a full walkway keeps moving.
- The hiker who is less sure is the one who yields, and a guide yields only to another guide.
- Customs form, borders hold and fall, and tours convert, about as often as is said above. Those tests count over a few dozen seeds at most.
- Tourists follow their guide, and all find an inn in the end.
- The stains, the chart, the news and the camera.
- What the page shows. app.tests runs a twin of the page's world from the same seed (`/?seed=4`), and looks in the picture for the land, the hikers, their fumbles, the stains, a bridge, the balloons and the night.

The smoke, the geese and the layout on a phone have only been looked at. The page has been drawn only by Chromium's software GPU, so its speed on a real one hasn't been measured.

## Where the spec was silent

- What both hikers remember is the side that they finally passed on, and not their first guesses.
- Tourists arrive remembering five meetings from home. After that they learn as anyone does.
- Bridges can be built at the marked crossings only.
- Locals have no home. A valley's custom is the habit of four in five of those who are in it now.

## The code

It's all in site/src.

| Folder | What's in it |
|-|-|
| rules/ | Notebooks, meetings, the crowd and bridges, in whole numbers, with their claims |
| land/ | The valleys, and the map of spots |
| life/ | The world, which steers the crowd: routes, tours, stains and the chronicle |
| scenery/ | The mountains, woods and inns, as flat triangles |
| draw/ | The shaders, and the order of the layers in scene.stet |
| page/ | The page's state, its camera and its panels |

The page uses Stet's look, icons, tooltips, toasts, dialog, gestures and zoom buttons. It leaves three parts that might have fit. `Zoomable` enlarges markup, where this canvas has to be drawn afresh at each scale. extra/data_table is for rows to sort and filter, and the customs are a chart of seven ribbons. widgets/shortcuts isn't needed, since the only keys are those for the view, which extra/gestures reads.
