// The proof that putting the shares in order of rank loses none of them.
part of shares

proof fn every_share_is_kept(
  shares: [Entry],
  listed: [(Int, Int)],
  places: [(Int, Int)],
  in_order: [Entry],
) {
  require listed.size == shares.size, every at, place in listed { place.1 == at }
  require is_permutation(places, listed), in_order.size == places.size
  require every at, place in places { shares.get(place.1) == in_order[at] }
  claim is_permutation(in_order, shares)

  if shares.first() is some(any_share) {
    prove listed.map(place => shares.get(place.1) else any_share) == shares
    prove places.map(place => shares.get(place.1) else any_share) == in_order
  }
}
