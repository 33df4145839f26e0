# Reviews

## 8 January 2027, of 4e50185

Three bugs, all in the page. No painting was lost, and I found no fault in the rules for the road,
the calls or the pictures. Each bug was seen in Chromium, on a software GPU, with the page that
`stet run` serves. Phones were emulated, with touch.

### 1. On a phone that's held sideways, the children's rows cover "Drive on"

- **Input:** open `/?seed=7` in a window of 844 by 390, and drive to the 10:45 stop. Move Pip to the
  left window, and tap "Drive on".
- **Right answer:** both buttons can be read and pressed, if need be by scrolling the card, and the
  car leaves. SPEC.md has you settle the seats at each stop, and README.md says that the children
  then wait for one of those buttons.
- **What it did:** the buttons lie behind the rows, and the card doesn't scroll. A tap on the middle
  of "Drive on" lands on a row. The countdown has gone, so the car stays at the pumps, even after a
  reload. It left once the window was turned upright.
- **Other sizes:** this is the most of the button's height that can be pressed, however the card is
  scrolled. It was all there at 360 by 600, 390 by 664 and 1366 by 650.

  | Window | By touch | By mouse |
  |-|-|-|
  | 320 by 568, upright | none | all |
  | 375 by 553, upright | 39% | all |
  | 667 by 375 | 11% | 8% |
  | 844 by 390 | 22% | none |
  | 1280 by 400 | 22% | 8% |

### 2. After the browser is killed, a day comes back at an earlier time

- **Input:** in a fresh profile, open `/?seed=7` and drive faster. At the first stop call "Ferry!" and
  drive on. Pause at 11:30, wait ten seconds, and `kill -9` the browser. Start it, and open `/`.
- **Right answer:** 11:30, with the fairy at 11:00. README.md says that an address opens the day last
  opened, "at the start of the stretch that it was on".
- **What it did:** it opened at 9:30 and drove on, without a word, in four tries out of four (three of
  them by `/?seed=7`). The glovebox did have "Road 7, 11:30 am", but marked it "Open now", with no
  button to open it. A reload stayed at 9:30. Driving on past the stop made a second day, without the
  fairy, and only then did the first get its "Open" button.

### 3. After Back, a reload opens somebody else's day

- **Input:** open `/?seed=7`, call "Ferry!", and pause at 9:30. In the same tab, open a link to a
  finished day on road 7. Go Back, which shows your own day at 9:30, and reload.
- **Right answer:** 9:30, since "a reload comes back to that tab's own day".
- **What it did:** it opened the link's day, at Nan's. Yours is still in the glovebox. The same
  happened from a petrol stop. Back had restored the page from Chromium's back/forward cache.

### For the owner to decide

- **Should one tab undo the seats and the word that you chose in another?** Open one day in two tabs,
  at a stop. In the first, move Pip, call "Ferry!" and close the tab. Reload the second, and the kept
  day has the old seats and no word. Nothing had been painted from them yet.
- **Should a tab that's behind be able to open the rest of its day?** If another tab has reached
  11:45, one that's at 10:45 lists "Road 7, 11:45 am" as "Open now", and can't open it.
- **Is it all right that two tabs can write over each other,** as README.md warns? When I had both
  leave a stop in the same millisecond, with different seats, one was lost three times out of three.
  A reload of each brought it back. A person could hardly do that.
- **Should a last picture's story name a thing that was never begun?** On 15 roads, Pip never began
  the second of the things that she heard in 18 of her 30 last pictures from the middle. The story
  says that she dropped off before finishing a picture of both.
- **Should an old day end with nobody painting Nan's house?** With Nora in the middle it does, as the
  question at the top of README.md says.
- **Should "Drive faster" be proved to go no faster than it says?** An edit that wrote the day down
  and went on from there is now caught. One that has the next frame drive two more stretches passes
  `stet prove`, and only a test catches it. So does a "Throw away" that removes the open day too.
  The proofs also pass if the glovebox opens a day with another seed, or if the screen shows a
  window's picture in the middle band. README.md now says where each of these proofs stops.

### What else I tried

- Links: the same finished one several times, one cut short, one with a full stop after it, and one
  behind a query. Seeds 0, -1, 007, 7.5, 4294967296 and none.
- The keys inside the glovebox, the list of words and the slider, and after the focused button has
  gone. Double clicks on "Drive on" and on another road, and Escape at "Throw this day away?".
- A reload and a new road in the middle of a squabble, and two tabs that share a day and then part.
- The saved picture of a whole day, in all six seatings and with a word on every stretch, pressed
  twice and with a new road begun while it was made. It was right. Crashing the GPU partway through
  one gave an apology, and the next try worked.
- The last six stretches of 15 roads in all six seatings. Only a last picture missed a subject, and
  never its first. The longest story of 708 days fits its line at nine widths from 360 to 1366
  pixels, and loses its last line at 320.

## 8 January 2027, of ac33901

Three more bugs, all in the page's controls, and none loses a painting. The code is as it was for the
review above, so its bugs still stand. I served the site that `stet build` makes to Chromium, on a
software GPU. Phones were emulated, with touch.

### 1. By day, the list of words doesn't show which word Enter will call

- **Input:** open `/?seed=7`, pause, and press "More…". Type `house`, and press Enter. Or press the
  down arrow three times, and then Enter.
- **Right answer:** the word that Enter will call is marked, as it is from 7:30 pm. A call can't be
  changed or taken back, and it stays in the day's painting.
- **What it did:** all 76 rows look alike, whichever is chosen or pointed at. The arrows seem to do
  nothing, and Enter then calls "Beetle!". Typing `house` lists "Greenhouse!" above "House!", with
  neither marked, and Enter gives: Pip will hear “Greenhouse!” after this picture. Each of the other
  75 words comes first when it's typed in full.

### 2. On a touch screen, they squabble while you're holding a child

- **Input:** drive to the 10:45 stop in a window of 390 by 664, with touch. Tap the card's heading,
  and then Pip's name. With four seconds left, press on her row until it lifts, and hold still.
- **Right answer:** the count stops. README.md says that once you take a hand, "by dragging a child,
  or pointing at or tabbing to the card", they wait for one of the buttons.
- **What it did:** the count ran on through both taps, and while Pip was lifted. The card went from
  under the finger, and the car left with seats that the squabble chose, which stand for the whole
  leg. It did so in both tries. The count does stop if the finger moves by two pixels, or taps a
  row's grip, so a real finger may meet this less often than an emulated one.

### 3. On a small phone that's held sideways, a long call loses its first line

- **Input:** open `/?seed=1`, and press "Drive on" at the first stop without changing seats. Look at
  Nora's bubble in a window of 740 by 360, with touch.
- **Right answer:** all of "It's all patchwork! It's raining cats and dogs! Sails!" can be read, since
  the middle picture is painted from it.
- **What it did:** the bubble's top 13 pixels are cut off, and the upper half of "It's all" with
  them. It loses 10 at 667 by 375. It was whole at 844 by 390, and upright at 320 by 568.

### For the owner to decide

- **Should "We're here" cover the day's last joke on a phone?** At 390 by 664 the card hides the goat
  and most of Nan's house, and at 844 by 390 it hides both. So they aren't what someone sees who
  opens a finished day's link there. The card has no button to close it, but goes if you scroll back.
- **Should the page warn that a reload will lose the day, if the browser allows no storage?** With
  site data blocked, it says "This browser can't keep the day", and a reload took a day at 2:00 pm
  back to 9:00. If storage is only full, the message is the same and a reload keeps your place.
- **Should a pause hold a squabble?** Pause during one, and the car still leaves the pumps, so the
  next leg's seats are settled. It then waits at the start of that leg.
- **Should a pressed button be plainer at night?** From 7:30 pm, "The whole day" looks almost the same
  on as off, and a pressed "Pause" has only a dark grey patch on the dark blue bar.
- **Should one child draw the same thing twice?** "Jam!" with "Green car!" is told as "a jar of jam
  and a jar of jam". About one middle picture in 140 has such a pair.

### What else I tried

- **Storage:** blocked, really full, and holding 1,001 days. A day that was thrown away stayed gone
  after a kill, and after a restart with a second tab open. Two kills in a row lost no day, but `/`
  then opened the first of four, at an earlier time. That looks like bug 2 of the review above.
- **The page from before Theo stayed up,** built from a2be455, in a tab beside this one on the same
  day. Nothing was lost, and its day and its link kept the early bedtime.
- **Damaged days:** eight kept days that each broke a rule weren't listed, and dates up to the year
  9999 were. None of 150 links with one character changed gave an error in the console.
- **The pictures:** I looked at what's meant by each of the 76 words, and one misunderstanding of it,
  in all three hands. In 300 whole days with random seeds, squabbles and calls, none of the 42,300
  pictures panicked, and none but a last picture left out a subject.
- **The controls:** a mouse that rests where a stop's card appears, looking away in the middle of a
  drag, "Drive on" straight after a drop, keys with Ctrl, Alt or Caps Lock, and windows from 50 to
  5,000 pixels wide or too short for any paper. Also a dark system theme, and a site without HTTPS.
- **Memory** levelled off at Nan's, over ten layouts of the whole day and 60 resizes.
