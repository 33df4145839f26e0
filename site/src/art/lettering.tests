import ../rules/words { Word }

test "every child can write every word, and keeps close to its place" (child: Child) {
  for word in Word.all {
    var hand = Hand(child, 0)
    frame = geometry.rect(10, 20, width_of(word.spelling, 6), 6)
    write(edit hand, word.spelling, frame, :black)
    written = Rect.around(hand.strokes.flat_map(stroke => stroke.points))
    expect (written.low - frame.low).length() < 4 and (written.high - frame.high).length() < 4
  }
}
