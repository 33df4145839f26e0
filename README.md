# My Turn by the Window

Three children paint a day's drive to Nan's on one long sheet, with a band for each place on the back
seat. Nora, 11, does watercolours and notices buildings. Theo, 8, has felt pens and likes machines.
Pip, 4, has wax crayons and makes animals enormous. Whoever is in the middle can't see out, and
paints what the others call: a bird for "Crane!", a fairy for "Ferry!", a self-portrait for "Ewe!".
There are 76 words to get wrong, and 13 remarks on the land and the weather. The drive takes about
six minutes, not counting stops, and some 40,000 strokes.

    stet run    # serves it at http://127.0.0.1:8080, for a browser that has WebGPU

## What you can do

- **Settle the seats** at each of five petrol stops, by dragging the children into order, or let them
  squabble. Leave them alone for 20 seconds and they squabble anyway. That count runs only while
  the stop's card shows, and starts again when you come back to it. Once you take a hand, by dragging
  a child, or pointing at or tabbing to the card, they wait for "Drive on" or "Let them squabble",
  wherever you look meanwhile. Each new stop, and each new day, has its 20 seconds afresh.
- **Call a word out** from the front seat, and it goes into the middle child's next picture. You're
  hushed once that would be their last, in which they may drop off before they get to it.
- **Point at a picture** to read what was seen, or what was said.
- **Scroll back** by dragging, or with the wheel, the slider, the arrow keys, Home and End. Or lay
  out the whole day (D), and tap a part to go there.
- **Pause** (P), or **drive faster** (F).
- **Take another road.** The seed is in the address, as in `/?seed=7`. A reload starts the day again.

## The rules that it keeps

These are proved, for calls that return:

- **The middle picture comes only from words that were spoken.** Each of its subjects is a
  misunderstanding of something called out on that stretch, and there are as many subjects as things
  called. Its land and its sky were each remarked on, then or earlier. No word's misunderstanding is
  the thing that was meant.
- **The same seed gives the same countryside,** whoever sits where and whatever is called out.
- **A child calls out only when awake and at a window,** and only what that window shows.
- **Every child has exactly one seat.** Seats change only at a petrol stop, and the seating that a
  squabble chooses gives the middle child a window.
- **The journey remembers that you've taken a hand** until the car leaves that stop, and no longer.
  That the page notices your hand, and then stops counting down, is only tested.
- **Each picture is by the child who had that seat,** and there's none once that child is asleep.
- **Driving, changing seats and calling out never alter the log** of who sat where and said what.

The proofs stop at the list of what's in each picture. These are only tested:

- Turning that list into strokes: that each child keeps to their own materials in every seat, and
  that a child's last picture trails off unfinished.
- **Every animal that Pip draws is enormous,** in any seat and any weather. One that's a subject
  fills the band's height. Any other is at least two thirds of that along its longer side, and so is
  each one of a flock or a shoal. Rooks and mussels count, as do the king's catch and the horse in
  its trailer. People and fairies don't. When she's short of room she draws fewer, never smaller.
- **The weather jokes survive.** If Pip is in the middle for a whole spell of woolly clouds, mackerel
  sky, rain or dusk, and the front seat keeps quiet, at least one picture shows its animal. It
  looms from behind the subjects. A lone subject moves aside for it, and if that's an animal too, it
  keeps its height but is no wider than it would be beside a second subject.
- That things do get called out, that the middle child goes by the latest word on the weather, and
  that a window's picture is of its own side and includes what its painter cares about.
- That the route visits all six kinds of country, and repeats no landmark but the petrol stations.
- **The car's windows show the land and the weather of the stretch that it's on,** even while you
  scroll back. No two lands look alike, rain is grey and falls, and the evening darkens the view.
- The page and the shaders. site/src/app.tests works the controls, reads the text, and looks at
  pixels on a GPU that's drawn in software. It hasn't been run on a real one.

Whether you can tell the three hands apart at a glance was judged by eye, and so was whether you can
name each land in the windows. The title at the start of the sheet was lettered before setting off,
and is no part of the middle picture.

## The code

| In site/src | What's there |
|-|-|
| rules/ | The route, the seats, the talk and the journey. words.stet has the misunderstandings. |
| art/ | From a picture to its strokes. Each thing has a figure in [figures/](site/src/art/figures/README.md), and each child's hand draws it in its own way. |
| screen/ | From strokes to pixels. pigment.stet is the shader for paint, ink and wax, and outlook.stet is the one for the windows. |
| page/ | The page's state and its controls. |

To add a misunderstanding, add its things to things.stet and to a sketchbook, its word to words.stet,
and the word to a land in route.stet. If a figure has small creatures in it, give Pip her own in
pips_own.txt, and list it in sketchbook.stet. Then run `stet prove` and `stet test`.

The page uses Stet's look, icons, sortable list, gestures, shortcuts with their palette, and
tooltips. It does without three parts that might have fitted. extra/zoomable moves a finished
element, and this sheet grows and is drawn a few panels at a time. A dialog is modal, and would stop
you from scrolling back at a petrol stop. Toasts gather in a corner, and speech has to be beside its
speaker.
