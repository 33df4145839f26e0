# My Turn by the Window

Three children paint a day's drive to Nan's on one long sheet, with a band for each place on the back
seat. Nora, 11, does watercolours and notices buildings. Theo, 8, has felt pens and likes machines.
Pip, 4, has wax crayons and makes animals enormous. Whoever is in the middle can't see out, and
paints what the others call: a bird for "Crane!", a fairy for "Ferry!", a self-portrait for "Ewe!".
There are 76 words to get wrong, and 13 remarks on the land and the weather. The drive takes about
six minutes, not counting stops, and some 40,000 strokes.

    stet run    # serves it at http://127.0.0.1:8080, for a browser that has WebGPU

## What you can do

- **Settle the seats** at each of five petrol stops, by dragging the children into order, or let them
  squabble. Leave them alone for 20 seconds and they squabble anyway. That count is held by a pause,
  and starts again when you come back from the paper, the list of words or another tab. Once you take
  a hand, by tapping, pressing, pointing at or tabbing to any part of the card, they wait for "Drive
  on" or "Let them squabble", wherever you look meanwhile. Each new stop, and each new day, has its
  20 seconds afresh. A pause doesn't hold a squabble that has begun. The seats are settled, and the
  car waits at the start of the next leg.
- **Call a word out** from the front seat, and it goes into the middle child's next picture. You're
  hushed once that would be their last, in which they may drop off before they get to it. "More…" lists
  every word, and marks and names the one that Enter will call. A word that you've typed in full
  comes first, whatever its capitals, and with or without its "!".
- **Point at a picture** to read what was seen, or what was said. The up and down arrows point at
  each in turn.
- **Scroll back** by dragging, or with the wheel, the slider, the left and right arrows, Home and
  End. Or lay out the whole day (D), and tap a part to go there.
- **Pause** (P), or **drive faster** (F).
- **Take another road,** or the same one again. That begins a new day, and keeps the old.
- **Open the glovebox,** to go back to a kept day or throw one away.
- **Copy a link** to the day so far, or **save it as a picture.**

The cards at a stop and at Nan's work in any window of at least 320 by 568, or 640 by 360, by touch
or by mouse, and scroll if they're short of room. The one at Nan's keeps off the day's last pictures.

The car drives on while you look back at the open day, with no bubbles, since you can pause it. An
animal and what it sits on count as one subject, as Pip's panda does with its car, and her toad with
its stool.

## Bedtime

Each child tires over five pictures, and drops off partway through the last. That's Pip's 8:00 pm
picture, and Nora's and Theo's 8:45 pm one, wherever they sit. All three are asleep at Nan's.

- **Every day that you set off on and finish has Nan's house** in a window's band. Nora and Theo
  each call "Nanny!" and paint it if they have a window, and paint a goat if they have the middle.
  These pictures trail off, but the house and the goat are far enough along to be named.
- **A child who's asleep calls nothing and paints nothing.** Their hand only finishes its slide down
  the picture that they dropped off in.
- **A day keeps the bedtime that it set off with.** Theo used to drop off at 8:30 pm, and still does
  in a day that was begun then, whether it's kept or comes by link, finished or not. "Drive the same
  road again" is a new day, so there he stays up.

## Keeping, sending and printing

**No kept day is lost or has its past altered,** unless you throw it away. A day comes back exactly
as it was painted, by reload, glovebox or link. Whatever a link or a kept day holds, the middle
picture comes only from that day's calls, and a seed has the countryside that it has always had.
Only driving moves the open day on, and only the front seat adds a word to it.

- **A day is kept as it goes,** from 9:15 am. It comes back at the start of the stretch that it was
  on, with any word still waiting. At a stop it comes back to the stop, with the seats as they
  stood, and with no countdown if you had taken a hand. A finished day comes back at Nan's. A pause
  isn't kept.
- **A reload** comes back to the day that the tab was showing, even before 9:15, and counts as opening
  it. If the browser allows no storage at all, a reload loses the day.
- **Back and Forward** come back to the day that you left there, and count as opening it too. If the
  page has to be loaded again, the day is as far on as it's kept. A browser without the Navigation
  API then has only the tab's latest day to go by.
- **After a crash,** a day comes back as far on as it was kept, though an earlier time may show for a
  moment first. A crash can lose what was saved in its last second, which is at most one stretch, or
  a word or seats that you'd just chosen. A tab that the browser restores may have the day that it
  was showing up to a minute before, and then the later one is in the glovebox.
- **An address** such as `/?seed=7` opens the day last opened on that road, or begins one. With no
  seed it opens the day last opened of all, or begins road 1. The address then shows the road.
- **Two tabs share a day** for as long as they paint it alike, and the glovebox has whichever has got
  further. Once their paintings differ, each is a day of its own.
- **The glovebox** lists the kept days, last opened first. While it shows, the car waits, even after
  a squabble, and a stop's count starts again. It asks before it throws a day away, and won't throw
  away the open one. If it has more of the open day than this tab shows, even just a waiting word,
  that row can be opened. A day that's open in another tab is kept again when that tab drives on,
  reloads or is gone Back to. One that can't be read is left where it is, and isn't listed.
- **A tab that still has the page from before Theo stayed up** can't read a day that this one has
  kept or sent, and leaves it alone. It can once it's reloaded.
- **If the browser can't save,** the page says so and drives on, and tries again at each change.
- **A link** holds the whole day so far, and the date when it was begun, in at most 500 characters.
  Opening it puts a copy in the glovebox at once, so driving on never changes the sender's day. A
  finished day is kept once, and an unfinished one gives a new copy each time. A link that's cut
  short, or breaks a rule, is refused whole, and the page opens as it would with no seed.
- **The picture** is a PNG that's 3,000 pixels wide. It has the title, and a row for each leg begun,
  under its first time and who sat where. It's all paper and strokes, in daylight, and each picture
  is as it will be when its child stops.

## The rules that it keeps

### Proved

The proofs are about the rules, and about what may go into a picture. They don't say that anything is
drawn, or what it looks like. That the screen and the saved picture show the right pictures, in the
right bands, is only tested. So is that the page shows each bubble, and passes on what you choose.

**The pictures**

- **The middle picture comes only from words that were spoken.** It has one misunderstanding of each
  thing that was called out on that stretch, and no other subject. A misunderstanding is never the
  thing that was meant.
- **So do its land, its sky and its scenery.** They're what someone else's latest remarks on the land
  and the sky sound like, and never a window's scenery.
- **The middle picture can't give the view away.** On any two roads, a child who has heard the same
  calls at the same times paints the same picture. Only Theo's can differ, from 7:30 pm, if the two
  days have different bedtimes.
- **A window's picture is of its own stretch and side.** It has the real land and sky, and two
  different things that the window shows. Any landmark comes first, and one of the two is a
  building for Nora, a machine for Theo or an animal for Pip.
- **The only writing in a picture** is the word for one of its subjects.
- **Each picture is by the child who had that seat,** and there's none once that child is asleep.
  Every stroke is in their own materials, as are their portrait and their line of the title. No two
  children share a material.
- **The same seed gives the same countryside,** whoever sits where and whatever is called out. Any
  seed gives a road.
- **Driving on never alters a day's past,** and nor does a call or a change of seats. So a picture
  has the same things in it when you scroll back.

**The calls**

- **A child calls out only when awake and at a window,** and only what that window shows. They always
  call out a landmark there.
- **The land and the weather never change without a remark.** Someone also remarks on both as each
  leg begins.
- **Every call of a child's is in their bubble** for the first 5.2 seconds of its stretch's 8. That
  the car never goes fast enough to skip it is only tested. There are no bubbles while you look
  back, and a day that comes back doesn't speak its earlier calls again.
- **The front seat says your words, once each, and nothing else.** A word is said on the next stretch.
  It's refused only if the middle child will be asleep by the end of that stretch.

**The seats and the driving**

- **Every child has exactly one seat.** The seats and the bands change only at the five petrol
  stops, and the car never drives past one.
- **A squabble puts the middle child at a window** before the car moves on.
- **Once you've taken a hand at a stop,** that's remembered until the car leaves, and no longer. That
  the page notices your hand, and then stops counting down, is only tested.
- **Only driving moves the open day on, and only the front seat adds a word to it.** The car is
  driven only as the page draws a frame, and leaves a stop only by that stop's card or a squabble.
  How far it goes in a frame is only tested, and so is what "Pause" and "Drive faster" do to that.
- **No other control can swap in a day that it has made up.** Only the address, the glovebox and
  setting off afresh can open a day. It comes from a link or the browser's storage, or else begins at
  9:00 with no word. Any link that keeps the rules opens, whoever spelled it out.

**Bedtime**

- **Every new day has the late bedtime, and a day's bedtime never changes.** With the late one, Theo
  tires a stretch later than with the early one. Nora and Pip are the same with either. All three
  have dropped off at Nan's.
- **A finished day with the late bedtime has Nan's house in a window's picture,** whoever sits where.
  At a window, Nora and Theo each call "Nanny!" and have the house. In the middle, either has a goat
  as their one subject.

**Kept days and links**

- **A link brings back the day that it was made from,** with the same road, bedtime, seats, calls and
  waiting word, and so with the same things in each picture. It's at the same stop, with any hand
  that was taken, or else at the start of the same stretch.
- **A kept day comes back in the same way.** Of that, it's proved only that what's saved holds the
  whole painting. That the page saves each change, copies the right link, and opens the right day as
  it was, is only tested.
- **Whatever a link or a kept day holds,** it's either refused, or gives a day that keeps the rules
  above.
- **Keeping a day never loses a painting.** It writes over a day only if the new one has all of that
  day's painting. Seats or a word that haven't been painted yet can be replaced by another tab's. And
  if two tabs part ways within a few milliseconds, one may be written over until its next change.
- **Only the glovebox's "Throw away" removes a day.** That it asks first, and removes just the day that
  you chose and never the open one, is only tested.

**What the proofs take on trust.** They hold for code that finishes without a panic. They trust the
tables: the children and their bedtimes, the things, the words and how a call is spelled out, the
backdrops, the scenery at a window, and the shapes in the sketchbooks. Those about the page's controls
and its storage rest on Stet's experimental model of a page. They go by which functions are called, so
a new way to build a `Journey` in journey.stet would need a claim of its own.

### Only tested

- That every subject is drawn where it was placed, in a figure of its own, in its colour and with its
  word, and that every land and sky has a backdrop and some scenery.
- That the hands differ in more than their materials. Nora picks out bricks, Theo adds spokes and
  speed lines, Pip strays over the lines, and each gives more room to what they care about.
- That strokes fade and wander as a child tires, and that their last picture trails off unfinished.
  It's the only one in which a word may never be begun. Nan's house and the goat are outlined and
  coloured in first, and that they can be named was judged by eye.
- **Every animal that Pip draws is enormous,** in any seat and any weather. One that's a subject
  fills the band's height. Any other is at least two thirds of that along its longer side, and so is
  each one of a flock or a shoal. Rooks and mussels count, as do the king's catch and the horse in
  its trailer. People and fairies don't. When she's short of room she draws fewer, never smaller.
- **The weather jokes survive.** If Pip is in the middle for a whole spell of woolly clouds, mackerel
  sky, rain or dusk, and the front seat keeps quiet, at least one picture shows its animal. It
  looms from behind the subjects. A lone subject moves aside for it, and if that's an animal too, it
  keeps its height but is no wider than it would be beside a second subject.
- That the middle child's land and sky are never out of date, that no two calls read alike, and that
  a picture's story tells what was said, and not of painting that was never done.
- That the keys reach every story, and that a stop's count waits while you can't reach its card.
- That the route visits all six kinds of country, and repeats no landmark but the petrol stations.
- **The car's windows show the land and the weather of the stretch that it's on,** even while you
  scroll back. No two lands look alike, rain is grey and falls, and the evening darkens the view.
- That a link is under 500 characters, and is refused wherever it's cut short. That a finished day's
  link is kept once, and that any other opens a copy.
- That an old link still opens, and that 101 seeds have the countryside and the stories that they
  had when days were first kept, on days with the early bedtime. That a link or a kept day from then
  has that bedtime, and that road 7's evening has its old strokes and bubbles in any seating. That
  the calls before 7:30 pm are the same with either bedtime.
- The glovebox's list and its order, two tabs on one day, and a browser that can't save.
- That a day comes back whole after a crash, and that Back, Forward and a reload find the right one.
  The scripts in test/ kill a real Chromium, and go Back with its cache and without. A tab that's
  restored after a crash is only imitated. How much a crash can lose depends on the disk, and was
  measured by hand: a word outlasted a kill that came a twentieth of a second after it.
- That all of both cards can be reached in twenty windows, by touch and by mouse, that Nan's keeps
  off the last pictures, and that a press anywhere on a stop's is taking a hand. Touch is emulated.
- That each of the 76 words comes first when it's typed in full, and that Enter calls the one that's
  marked.
- The saved picture's size, rows, headings and bare paper. That its captions can be read was judged
  by eye. Giving up when the GPU is lost partway through one has only been tried by hand.
- The page and the shaders. The tests in site/src work the controls, read the text, and look at
  pixels on a GPU that's drawn in software. They haven't been run on a real one.

Whether you can tell the three hands apart at a glance was judged by eye, and so was whether you can
name each land in the windows. The title at the start of the sheet was lettered before setting off,
and is no part of the middle picture.

## Known limits

- In a window of 740 by 360 or 667 by 375, a long bubble loses the top of its first line.
- In a window that's 320 wide, the longest story loses its last line.
- A middle picture can have the same thing twice, as when "Jam!" and "Green car!" both give a jar.
- A last picture's story can name a thing that was never begun.

## The code

| In site/src | What's there |
|-|-|
| rules/ | The route, the seats, the talk and the journey. words.stet has the misunderstandings, and diary.stet has what's kept or sent of a day. |
| art/ | From a picture to its strokes. Each thing has a figure in [figures/](site/src/art/figures/README.md), and each child's hand draws it in its own way. |
| screen/ | From strokes to pixels. pigment.stet is the shader for paint, ink and wax, and outlook.stet is the one for the windows. printer.stet makes the PNG. |
| page/ | The page's state and its controls. keeping.stet chooses the open day, and kept_days.stet has the storage. |

The scripts in test/ need Python 3 and Chromium, and `stet test --scripts` runs them.

To add a misunderstanding, add its things to things.stet and to a sketchbook, and its word to
words.stet. If a figure has small creatures in it, give Pip her own in pips_own.txt, and list it in
sketchbook.stet. New scenery for the middle goes in both a table and `comes_of_a_remark`, in
scenery.stet. Then run `stet accept`, `stet prove` and `stet test`.

A kept day or a link has only a seed, a bedtime and your choices, and is painted afresh from those.
So adding a word to a land in route.stet, or changing what an old word is taken for, would alter
their past, and a test in diary.tests fails if you do. To change a rule for new days alone, write it
in the diary, as `Bedtime` is. A change to the art restyles old days too, and old_days.tests notices
that only if it reaches road 7's evening.

The page uses Stet's look, icons, sortable list, gestures, shortcuts, combobox, tooltips, dialogs and
toasts. It does without some parts where they might have fitted. The list of words isn't the
shortcuts' palette, which can't put a word that's typed in full first. extra/zoomable moves a
finished element, and this sheet grows and is drawn a few panels at a time. A petrol stop isn't a
dialog, which would stop you from scrolling back. Speech isn't in toasts, since it has to be beside
its speaker. The glovebox is a list in one fixed order, with no columns to sort or filter, so it
isn't an extra/data_table.
