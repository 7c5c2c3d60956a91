// A lemma about the names that the index picks.
part of holdings

// Looking at some of the names is enough if they include all that are wanted.
proof fn picking_suffices(
  held: [Registration],
  positions: [Size],
  is_wanted: fn(Registration) -> Bool,
) {
  require every j in 0..positions.size {
    positions[j] < held.size and every i in 0..j { positions[i] < positions[j] }
  }

  require every at, each in held {
    if is_wanted(each) {
      any position in positions { position == at }
    }
  }

  decreases held.size
  claim positions.map(position => held[position]).filter(is_wanted) == held.filter(is_wanted)

  last = held.size - 1
  if last < 0 { return }
  earlier = if positions.last() == last { positions[..positions.size - 1] } else { positions }
  picking_suffices(held[..last], earlier, is_wanted)
  prove earlier.map(position => held[..last][position]) == earlier.map(position => held[position])
}
