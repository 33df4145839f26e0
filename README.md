# My Turn by the Window

This is a web page where you watch three children paint a day's drive to Nan's. They share one long
sheet, with a band for each place on the back seat. Nora, 11, does watercolours and notices buildings.
Theo, 8, has felt pens and likes machines. Pip, 4, has wax crayons and makes animals enormous.

Whoever is in the middle can't see out, and paints what the others call. There are 76 words to get
wrong, and 13 remarks on the land and the weather. You can call words too, and you settle who sits
where. The drive takes about six minutes, not counting stops, and some 40,000 strokes.

## Run it and drive a day

You need Stet, and a browser that has WebGPU. In this folder, run:

    stet run

1. Open <http://127.0.0.1:8080/?seed=7> in a new private window, so that no kept day opens instead.
   The car sets off on road 7 at 9:00 am. Each *stretch* of road takes 8 seconds, moves the clock on
   a quarter of an hour, and gets a picture from each child.
2. Press "Ferry!" before the clock says 9:15.
3. At 9:15 Nora calls "Crane!". Pip, in the middle, draws a gigantic bird and a fairy.
4. Press P to pause, and point at that stretch's top picture. Its story is "9:15 am: Nora had the
   left window, and saw a building site and a clock tower." The bottom one's is "9:15 am: Theo had
   the right window, and saw a camper van and a dog."
5. Press P again. Eight stretches make a *leg*, and at 10:45 the first ends at a petrol stop. Drag
   the children into a new order, and press "Drive on". The sixth leg ends at Nan's, at 8:45 pm.

| To | Do this |
|-|-|
| Call any word | Press "More…". |
| Read each picture's story in turn | Press the up and down arrows. |
| Scroll back | Drag, or use the wheel, the slider, the left and right arrows, Home or End. |
| Lay out the whole day | Press D, and tap a part to go there. |
| Drive faster | Press F. |
| Begin a new day, and keep the old | Take another road, or at Nan's the same one again. |
| Open a kept day, or throw one away | Press "Glovebox". |
| Share the day so far | Press "Copy a link" or "Save as a picture". |

## What's proved, and what's only tested

The proofs hold for every road, seating and call. They're about what may go into a picture, who may
call what, how the car and the seats may move, and what a link or a kept day holds.

They don't say that anything is drawn, or what it looks like. So it's only tested that the screen
and the saved picture have the right pictures in the right bands, and that the page shows each bubble
and passes on what you choose. The tests work the controls, read the text and look at pixels. Their
GPU is drawn in software and their touch is emulated, and they haven't been run on a real GPU.

    stet prove             # checks the proofs, in a few minutes
    stet test --scripts    # runs the tests, in about 20 minutes, and needs Chromium and Python 3

The proofs hold for code that finishes without a panic. They trust the tables: the children and their
bedtimes, the things, the words and how a call is spelled out, the backdrops, the scenery at a window,
and the shapes in the sketchbooks. Those about the page's controls and storage rest on Stet's
experimental model of a page. They go by which functions are called, so a new way to build a `Journey`
in journey.stet would need a claim of its own.

## The rules

### The pictures

Proved:

- **The middle picture comes only from words that were spoken.** It has one misunderstanding of each
  thing that was called out on that stretch, and no other subject. A misunderstanding is never the
  thing that was meant. Its land, sky and scenery are what someone else's latest remarks on the land
  and the sky sound like, and never a window's scenery.
- **It can't give the view away.** On any two roads, a child who has heard the same calls at the same
  times paints the same picture. Only Theo's can differ, from 7:30 pm, if the days' bedtimes do.
- **A window's picture is of its own stretch and side.** It has the real land and sky, and two
  different things that the window shows. Any landmark comes first, and one of the two is a building
  for Nora, a machine for Theo or an animal for Pip.
- **The only writing in a picture** is the word for one of its subjects. The title at the start of the
  sheet was lettered before setting off, and is no part of a picture.
- **Each picture is by the child who had that seat.** Every stroke is in their own materials, as are
  their portrait and their line of the title. No two children share a material.
- **The same seed gives the same countryside,** whoever sits where and whatever is called out. Any
  seed gives a road.
- **A day's past is never altered** by driving on, a call or a change of seats. So a picture has the
  same things in it when you scroll back.

Only tested:

- Every subject is drawn where it was placed, in a figure of its own, in its colour and with its word.
  An animal and what it sits on count as one subject, as Pip's panda does with its car, and her toad
  with its stool.
- Every land and sky has a backdrop and some scenery, and the middle child's are never out of date.
- The hands differ in more than their materials. Nora picks out bricks, Theo adds spokes and speed
  lines, Pip strays over the lines, and each gives more room to what they care about. That you can
  tell them apart at a glance was judged by eye.
- **Every animal that Pip draws is enormous,** in any seat and any weather. One that's a subject fills
  the band's height. Any other is at least two thirds of that along its longer side, and so is each
  one of a flock or a shoal. Rooks and mussels count, as do the king's catch and the horse in its
  trailer. People and fairies don't. When she's short of room she draws fewer, never smaller.
- **The weather jokes survive.** If Pip is in the middle for a whole spell of woolly clouds, mackerel
  sky, rain or dusk, and the front seat keeps quiet, at least one picture shows its animal. It looms
  from behind the subjects. A lone subject moves aside for it, and if that's an animal too, it keeps
  its height but is no wider than it would be beside a second subject.
- A picture's story tells what was seen or said, and doesn't say that a child drew what they didn't.
  The keys reach every story.
- The route visits all six kinds of country, and repeats no landmark but the petrol stations.
- The car's windows show the land and the weather of the stretch that it's on, even while you scroll
  back. No two lands look alike, rain is grey and falls, and the evening darkens the view. That you
  can name each land was judged by eye.
- **The saved picture** is a PNG that's 3,000 pixels wide. It has the title, and a row for each leg
  begun, under its first time and who sat where. It's all paper and strokes, in daylight, and each
  picture is as it will be when its child stops. That its captions can be read was judged by eye, and
  giving up when the GPU is lost partway through has only been tried by hand.

### The calls

Proved:

- **A child calls out only when awake and at a window,** and only what that window shows. They always
  call out a landmark there.
- **The land and the weather never change without a remark.** Someone also remarks on both as each
  leg begins.
- **Every call of a child's is in their bubble** for the first 5.2 seconds of its stretch's 8.
- **The front seat says your words, once each, and nothing else.** A word is said on the next stretch,
  and so goes into the middle child's next picture. It's refused just when they'll be asleep by the
  end of that stretch, since they might drop off before they got to it.

Only tested:

- The car never goes fast enough to skip a bubble. But it drives on while you look back, with no
  bubbles, and a day that comes back doesn't speak its earlier calls again.
- No two calls read alike. The page hushes you once your word would be refused.
- "More…" lists every word, and marks and names the one that Enter will call. A word that you've
  typed in full comes first, whatever its capitals, and with or without its "!".

### The seats and the driving

Proved:

- **Every child has exactly one seat.** The seats and the bands change only at the five petrol stops,
  and the car never drives past one.
- **A squabble puts the middle child at a window** before the car moves on.
- **Once you've taken a hand at a stop,** that's remembered until the car leaves, and no longer.
- **Only driving moves the open day on, and only the front seat adds a word to it.** The car is driven
  only as the page draws a frame, and leaves a stop only by that stop's card or a squabble.

Only tested:

- Left alone at a stop for 20 seconds, the children squabble. A pause holds that count. It waits while
  you can't reach the card, and starts again when you come back from the paper, the list of words,
  the glovebox or another tab. Each new stop, and each new day, has its 20 seconds afresh.
- You take a hand by tapping, pressing, pointing at or tabbing to any part of the card. The children
  then wait for "Drive on" or "Let them squabble", wherever you look meanwhile.
- A pause doesn't hold a squabble that has begun. The seats are settled, and the car waits at the
  start of the next leg.
- How far the car goes in a frame isn't proved, nor what "Pause" and "Drive faster" do to that.
- The cards at a stop and at Nan's work in any window of at least 320 by 568, or 640 by 360, by touch
  or by mouse, and scroll if they're short of room. The one at Nan's keeps off the day's last
  pictures. The tests try twenty windows.

### Bedtime

Each child tires over five pictures, and drops off partway through the last, wherever they sit. For
Pip that's the 8:00 pm picture, and for Nora the 8:45 pm one. Theo's is at 8:45 pm on a day with the
*late* bedtime, and at 8:30 pm on one with the *early* bedtime.

Proved:

- **Every new day has the late bedtime, and a day's bedtime never changes.** With the late one, Theo
  tires a stretch later than with the early one. Nora and Pip tire alike with either.
- **A child who's asleep has no more pictures,** and all three have dropped off at Nan's.
- **A finished day with the late bedtime has Nan's house in a window's picture,** whoever sits where.
  At a window, Nora and Theo each call "Nanny!" and have the house. In the middle, either has a goat
  as their one subject.

Only tested:

- Strokes fade and wander as a child tires. Their last picture trails off unfinished, and their hand
  finishes its slide down it. It's the only one in which a word may never be begun.
- Nan's house and the goat are outlined and coloured in before they trail off. That they can be named
  was judged by eye.
- An old link or kept day, which gives no bedtime, has the early one, whether it's finished or not.
  "Drive the same road again" is a new day, so it has the late one. The calls before 7:30 pm are the
  same with either.

### Kept days and links

Proved:

- **A link brings back the day that it was made from,** with the same road, bedtime, seats, calls and
  waiting word, and so with the same things in each picture. It's at the same stop, with any hand that
  was taken, or at Nan's, or else at the start of the same stretch. A kept day comes back in the same
  way, but of that it's proved only that what's saved holds the whole painting.
- **Whatever a link or a kept day holds,** it's either refused, or gives a day that keeps the proved
  rules above. Any link that keeps them opens, whoever spelled it out.
- **No control can swap in a day that it has made up.** Only the address, the glovebox and setting off
  afresh can open a day. It comes from a link or the browser's storage, or else begins at 9:00 with
  no word.
- **No kept day is lost or has its past altered,** unless you throw it away. Only the glovebox's
  "Throw away" removes one. A save writes over a day only if it has all of the painting that it found
  there, which leaves the race between two tabs that's under Known limits.

Only tested:

- **A day is kept at each change,** from 9:15 am, and comes back exactly as it was painted. A pause
  isn't kept. If the browser can't save, the page says so and drives on, and tries again at each
  change.
- **An address** such as `/?seed=7` opens the day last opened on that road, or begins one. With no
  seed it opens the day last opened of all, or begins road 1. The address then shows the road.
- **A reload, Back and Forward** come back to the day that the tab was showing there, even before
  9:15, and count as opening it. If Back or Forward has to load the page again, the day is as far on
  as it's kept. A browser without the Navigation API then has only the tab's latest day to go by.
- **After a crash,** a day comes back as far on as it was kept, though an earlier time may show for a
  moment first. The scripts in test/ kill a real Chromium, but only imitate a restored tab.
- **Two tabs share a day** for as long as they paint it alike, and the glovebox has whichever has got
  further. Once their paintings differ, each is a day of its own.
- **The glovebox** lists the kept days, last opened first. While it shows, the car waits, even after a
  squabble. If it has more of the open day than this tab shows, even just a waiting word, that row can
  be opened. A day that can't be read is left where it is, and isn't listed.
- **"Throw away"** asks first, and removes just the day that you chose, and never the open one. A day
  that's open in another tab is kept again when that tab drives on, reloads or is gone Back to.
- **A link** holds the whole day so far, and the date when it was begun, in at most 500 characters.
  Opening it puts a copy in the glovebox at once, so driving on never changes the sender's day. A
  finished day is kept once, and an unfinished one gives a new copy each time. A link that's cut
  short, or breaks a rule, is refused whole, and the page opens as it would with no seed.
- **Old days and links still open,** and a seed has the countryside that it has always had. With the
  early bedtime, the tests pin 101 seeds' countryside and stories, and road 7's evening strokes and
  bubbles in any seating. A tab that still has a page with no bedtimes can't read a day that this one
  has kept or sent, and leaves it alone until it's reloaded.

## Known limits

- In a window of 740 by 360 or 667 by 375, a long bubble loses the top of its first line.
- In a window that's 320 wide, the longest story loses its last line.
- A middle picture can have the same thing twice, as when "Jam!" and "Green car!" both give a jar.
- A last picture's story can name a thing that was never begun.
- Seats or a word that haven't been painted yet can be replaced by another tab's. And if two tabs part
  ways within a few milliseconds, one may be written over until its next change.
- A crash can lose what was saved in its last second, which is at most one stretch, or a word or seats
  that you'd just chosen. That depends on the disk, and was measured by hand. A tab that the browser
  restores may have the day that it was showing up to a minute before, and then the later one is in
  the glovebox.
- If the browser allows no storage at all, a reload loses the day.

## The code

| In site/src | What's there |
|-|-|
| rules/ | The route, the seats, the talk and the journey. words.stet has the misunderstandings, and diary.stet has what's kept or sent of a day. |
| art/ | From a picture to its strokes. Each thing has a figure in [figures/](site/src/art/figures/README.md), and each child's hand draws it in its own way. |
| screen/ | From strokes to pixels. pigment.stet is the shader for paint, ink and wax, and outlook.stet is the one for the windows. printer.stet makes the PNG. |
| page/ | The page's state and its controls. address.stet chooses a day, with help from history.stet and recovery.stet. opening.stet opens it, and keeping.stet saves it through kept_days.stet. |
| *.tests | The page's tests, in a file for each subject. The other tests are beside their code. |
| helpers/ | What tests share. tabs.tests opens the page, and says why its tests set a time limit. |

To add a misunderstanding, add its things to things.stet and to a sketchbook, and its word to
words.stet. If a figure has small creatures in it, give Pip her own in pips_own.txt, and list it in
sketchbook.stet. New scenery for the middle goes in both a table and `comes_of_a_remark`, in
scenery.stet. Then run `stet accept`, `stet prove` and `stet test`.

A kept day or a link has only a seed, a bedtime and your choices, and is painted afresh from those.
So adding a word to a land in route.stet, or changing what an old word is taken for, would alter
their past, and a test in diary.tests fails if you do. To change a rule for new days alone, write it
in the diary, as `Bedtime` is. A change to the art restyles old days too, and old_days.tests notices
that only if it reaches road 7's evening.

The page uses Stet's look, icons, sortable list, gestures, shortcuts, combobox, tooltips, dialogs and
toasts. It does without some parts where they might have fitted. The list of words isn't the
shortcuts' palette, which can't put a word that's typed in full first. extra/zoomable moves a
finished element, and this sheet grows and is drawn a few panels at a time. A petrol stop isn't a
dialog, which would stop you from scrolling back. Speech isn't in toasts, since it has to be beside
its speaker. The glovebox is a list in one fixed order, with no columns to sort or filter, so it
isn't an extra/data_table.
