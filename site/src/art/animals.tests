// Pip makes every animal enormous.
import ../rules/children { Child }
import ../rules/journey { whole_day }
import ../rules/picture { Picture }
import ../rules/seating { Seating, at_breakfast }
import ../rules/things { Thing }
import ./figure { Figure }
import ./layout { arrange }
import ./painting { scenery_of }

// Her cows have always been this tall.
const band: F32 = 84

const pip_at_window = Seating { left: :pip, middle: :nora, right: :theo }

fn picture_by(child: Child, seed: u32, seating: Seating, number: Int) -> Picture {
  whole_day(seed, seating).picture(number, seating.seat_of(child)) else panic("asleep too soon")
}

fn longer_side(figure: Figure) -> F32 { max(figure.bounds().size().x, figure.bounds().size().y) }

fn scattered(picture: Picture, wanted: [Thing]) -> List<F32> {
  scenery_of(picture).filter(item => wanted.has(item.thing)).map(item => longer_side(item.figure))
}

fn height_of(picture: Picture, thing: Thing) -> F32 {
  placed = arrange(picture).first_where(placed => placed.subject.thing == thing)
  (placed else panic("there's no {thing.name}")).figure.bounds().size().y
}

test "on seed 1, it rains enormous cats or dogs beside the elephant or the pumpkin" {
  (first, second) = (picture_by(:pip, 1, at_breakfast, 6), picture_by(:pip, 1, at_breakfast, 7))
  pets = scattered(first, [:cat, :dog]) + scattered(second, [:cat, :dog])
  expect height_of(second, :pumpkin) > 70
  expect not pets.is_empty()
  expect pets.all(size => size >= height_of(first, :flying_elephant) * 2 / 3)
}

test "on seed 1, the mackerel sky has an enormous mackerel, and no small one" {
  fish = [2, 3, 4, 5].flat_map(at => scattered(picture_by(:pip, 1, at_breakfast, at), [:fish]))
  expect not fish.is_empty() and fish.all(size => size >= band * 2 / 3)
}

test "on seed 7, an enormous sheep stands by the crane" {
  sheep = scattered(picture_by(:pip, 7, at_breakfast, 1), [:sheep])
  expect not sheep.is_empty() and sheep.all(size => size >= band * 2 / 3)
}

test "on seed 7, Pip sees enormous rooks from her window, and no small ones" {
  rooks =
    [18, 19, 20, 21].flat_map(at => scattered(picture_by(:pip, 7, pip_at_window, at), [:rooks]))
  expect not rooks.is_empty() and rooks.all(size => size >= band * 2 / 3)
}

test "on seed 7, Nora's cats and dogs stay small" {
  pets = scattered(picture_by(:nora, 7, pip_at_window, 12), [:cat, :dog])
  expect pets.map(size => size.to_fixed(1)) == ["18.0", "19.7", "23.2"]
}

test "on seed 4, Pip's mussels are as tall as the dog beside them" {
  picture = picture_by(:pip, 4, pip_at_window, 12)
  expect height_of(picture, :mussels) > band - 1 and height_of(picture, :dog) > band - 1
}
