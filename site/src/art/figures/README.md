# The sketchbooks

A figure is its name, followed by one indented line for each shape, from back to front. A shape is a
word, a colour from colours.stet, and some numbers. Figures face right, y runs up, and the size
doesn't matter, since each is scaled to fit its place. A colour that's called, as in "Red bus!", goes
on the largest shape and all that match it, so that shape mustn't be hidden.

| Shape | Numbers | What it is |
|-|-|-|
| `box`, `wall` | x y width height | A rectangle. Nora paints the bricks of a wall. |
| `oval`, `ring`, `puff`, `burst` | x y and two radii | An oval that's filled, hollow, bumpy or spiky. |
| `poly`, `roof`, `blob` | points | An outline. A roof is tiled, and a blob is smoothed. |
| `line`, `curve` | points | A thin line, straight or smoothed. |
| `sticks` | pairs of points | Several thin lines. |
| `limb` | two widths, then points | A curved, tapering tube. |
| `ribbon` | a width, then points | A curved tube with no edge. |
| `bars`, `stripes` | a width, then pairs of points | Straight tubes, with and without an edge. |
| `balls`, `dots` | a radius, then centres | Discs, with and without an edge. |
| `eyes`, `wheels` | a radius, then centres | Each child has their own way with these. |
| `windows` | width height, then corners | And with these. |
| `girder` | a width, then two points | A lattice. |
| `rays` | x y and two radii | Lines that spread from a centre. |
