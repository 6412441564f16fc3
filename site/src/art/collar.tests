import ../design/design { Tier }
import ../design/print { Pairs }

test "a collar is symmetrical, and each row is evenly spaced" (pairs: Pairs) {
  places = broad_collar(Ornament.of([Tier {}]), Print { pairs }).places
  inner_count = 2 * pairs + 2
  for row in [places[..inner_count], places[inner_count..]] {
    for i, place in row {
      opposite = row[row.size - 1 - i]
      expect place.at.distance(Point(4200 - opposite.at.x, opposite.at.y)) < 1e-6
      expect place.is_mirrored != opposite.is_mirrored
      expect i == 0 or place.at.distance(row[i - 1].at).is_near(row[0].at.distance(row[1].at), 1e-6)
    }
  }
}
